// Payments that the bank returns. One counts for nothing from then on, but the past isn't redone.
part of contract

fn Contract.return_payment(edit self, receipt: Str) {
  at = @ledger.find_returnable(receipt)
  Entry { amount, interest, .. } = @ledger.entries[at]
  @ledger.mark_returned(at, @calendar_day)

  // A notice didn't ask for money that counted as paid when it was given, so the buyer can't be
  // canceled on for that money without a new one.
  if edit @notice_to_buyer is some(notice) and at < notice.payments_before {
    notice.total_demanded -= amount - interest
  }
}
