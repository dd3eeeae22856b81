// Payments, and how each is divided between the price and the interest.
part of contract

// Money that has arrived is never turned away for the state that the contract is in.
spec fn Contract.may_take_payment(self, payment: Payment) -> Bool {
  payment.interest <= payment.amount and @ledger.has_room_for(payment.receipt, payment.amount)
}

// The payment joins the end of the history, in the buyer's name.
spec fn Contract.has_taken_payment(self, before: Contract, payment: Payment) -> Bool {
  last = @ledger.entries.last() else return false
  entry = Entry {
    on: @calendar_day,
    payer: @buyer,
    receipt: payment.receipt,
    amount: payment.amount,
    interest: last.interest,
    is_after_end: @ending is not none,
  }

  @ledger.entries == before.ledger.entries + [entry]
    and entry.interest.units == before.cents_for_interest(payment)
    and @ledger.total.units == before.ledger.total.units + payment.amount.units
    and @ledger.returns == before.ledger.returns
    and if before.ending is none {
      @has_counted_toward_cure(before)
    } else {
      @has_counted_apart(before, payment)
    }
}

// The part that a payment names, or whatever would go beyond the price, as far as any is owed.
spec fn Contract.cents_for_interest(self, payment: Payment) -> Int {
  owed = if @ending is none { max(0, @cents_of_balance()) } else { 0 }
  beyond_price = payment.amount.units - max(0, @terms.price.units - @ledger.toward_price.units)
  min(max(payment.interest.units, beyond_price), owed)
}

// A notice to the buyer stands, as it was given, until what it demanded is paid.
spec fn Contract.has_counted_toward_cure(self, before: Contract) -> Bool {
  is_unpaid =
    before.notice_to_buyer is some(notice) and @ledger.toward_price < notice.total_demanded
  identical(self, Contract {
    ..before,
    ledger: @ledger,
    notice_to_buyer: if is_unpaid { before.notice_to_buyer } else { none },
  })
}

// Money that comes after an ending is counted apart, and cures nothing.
spec fn Contract.has_counted_apart(self, before: Contract, payment: Payment) -> Bool {
  @paid_since_end.units == before.paid_since_end.units + payment.amount.units
    and identical(self, Contract {
      ..before,
      ledger: @ledger,
      paid_since_end: @paid_since_end,
      ending: @ending,
    })
}

fn Contract.take_payment(edit self, payment: Payment) {
  claim succeeds == (old self).may_take_payment(payment)
  claim if succeeds { @has_taken_payment(old self, payment) } else { identical(self, old self) }
  claim if old @ending is none { @keeps_to_notice_of(old self) }
  claim @keeps_ending_of(old self)

  // No payment goes beyond the price and leaves the buyer owing interest.
  claim if @ending is none and @ledger.toward_price > max(@terms.price, old @ledger.toward_price) {
    @cents_of_balance() <= 0
  }

  // While any of the price is unpaid, no more of a payment goes to interest than it names.
  claim if succeeds and @ledger.toward_price < @terms.price {
    @ledger.toward_price.units - old @ledger.toward_price.units
      >= payment.amount.units - payment.interest.units
  }

  if payment.interest > payment.amount { fail Refusal.interest_over_amount }
  beyond_price = shortfall(payment.amount, shortfall(@terms.price, @ledger.toward_price))
  interest = min(max(payment.interest, beyond_price), @interest_owed())
  @ledger.add(Entry {
    on: @calendar_day,
    payer: @buyer,
    receipt: payment.receipt,
    amount: payment.amount,
    interest,
    is_after_end: @ending is not none,
  })

  if @ending is not none {
    @paid_since_end += payment.amount
    settle_again(edit @ending, @ledger.total, @paid_since_end)
  } else if @notice_to_buyer is some(notice) and @ledger.toward_price >= notice.total_demanded {
    @notice_to_buyer = none
  }
}
