import ./contract { Settlement, settle }

expect settle(claimed: 30, paid: 100, paid_since_end: 0) == Settlement { refund: 70, retained: 30 }
expect settle(claimed: 30, paid: 20, paid_since_end: 0) == Settlement { refund: 0, retained: 20 }
expect settle(claimed: 0, paid: 100, paid_since_end: 0) == Settlement { refund: 100, retained: 0 }
expect settle(claimed: 30, paid: 25, paid_since_end: 5) == Settlement { refund: 5, retained: 20 }

expect settle(claimed: -4, paid: 100, paid_since_end: 0)
  == Settlement { refund: 100, retained: 0, compensation: 4 }
