// Payments, and how each is divided between the price and the interest.
part of contract

fn Contract.take_payment(edit self, payment: Payment) {
  claim if fails { identical(self, old self) }
  claim succeeds
    == (payment.interest <= payment.amount
      and (old @ledger).has_room_for(payment.receipt, payment.amount))
  claim if old @ending is none { @keeps_to_notice_of(old self) }
  claim @keeps_ending_of(old self)
  claim identical(self, Contract {
    ..old self,
    ledger: @ledger,
    paid_since_end: @paid_since_end,
    notice_to_buyer: @notice_to_buyer,
    ending: @ending,
  })

  // No payment goes beyond the price and leaves the buyer owing interest.
  claim if @ending is none and @ledger.toward_price > max(@terms.price, old @ledger.toward_price) {
    @cents_of_balance() <= 0
  }

  // While any of the price is unpaid, no more of a payment goes to interest than it names.
  claim if succeeds and @ledger.toward_price < @terms.price {
    @ledger.toward_price.units - old @ledger.toward_price.units
      >= payment.amount.units - payment.interest.units
  }

  if payment.interest > payment.amount { fail Refusal.interest_over_amount }
  beyond_price = shortfall(payment.amount, shortfall(@terms.price, @ledger.toward_price))
  interest = min(max(payment.interest, beyond_price), @interest_owed())
  @ledger.add(Entry {
    on: @calendar_day,
    payer: @buyer,
    receipt: payment.receipt,
    amount: payment.amount,
    interest,
    is_after_end: @ending is not none,
  })

  if @ending is not none {
    @paid_since_end += payment.amount
    settle_again(edit @ending, @ledger.total, @paid_since_end)
  } else if @notice_to_buyer is some(notice) and @ledger.toward_price >= notice.total_demanded {
    @notice_to_buyer = none
  }
}
