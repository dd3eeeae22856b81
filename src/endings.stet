// How a contract ended, and what each side keeps or owes from then on.
part of contract

pub type Ending = canceled(on: Day, by: Side, settlement: Settlement) | handed_over(on: Day)

// What each side keeps of the buyer's payments when a contract is canceled, and what the developer
// owes on top of the refund.
pub data Settlement { refund: Money, retained: Money, compensation: Money = 0 }

// Nothing changes how or when a contract ended, or what a developer owes on canceling. What it
// retains never rises, and falls only as far as the money from before the cancellation is gone.
pub spec fn Contract.keeps_ending_of(self, before: Contract) -> Bool {
  ending = before.ending else return true
  match ending {
    :canceled(day, by, settlement) => @ending is some(:canceled(day_now, by_now, settlement_now))
      and day_now == day
      and by_now == by
      and settlement_now.retained.units == min(settlement.retained.units, @cents_paid_before_end())
      and settlement_now.compensation == settlement.compensation
    :handed_over(_) => @ending == ending
  }
}

// What's left of the payments from before any ending, with those that went to interest.
spec fn Contract.cents_paid_before_end(self) -> Int { @ledger.total.units - @paid_since_end.units }

// The same, without those that went to interest.
pub spec fn Contract.cents_toward_price_before_end(self) -> Int {
  @ledger.toward_price.units - @paid_since_end.units
}

pub spec fn Contract.cents_paid_for_installments(self) -> Int {
  if @ending is some(:handed_over(_)) {
    @ledger.toward_price.units
  } else {
    @cents_toward_price_before_end()
  }
}

// Returns what covers the installments. Money that comes after a cancellation doesn't.
internal fn Contract.paid_for_installments(self) -> Money {
  claim result.units == @cents_paid_for_installments()

  @ledger.toward_price - if @ending is some(:canceled(_, _, _)) { @paid_since_end } else { 0 }
}

// What the developer claims if this side cancels. Below zero, it's what the developer owes.
spec fn Contract.cents_claimed(self, by: Side) -> Int {
  forfeit = @terms.price.units * @terms.forfeit_percent.units / 10_000
  (if by is :developer { forfeit + @cents_charged() - @waived.units } else { 0 })
    - @cents_credited()
}

spec fn Contract.cents_retained(self, by: Side) -> Int {
  min(max(0, @cents_claimed(by)), @cents_paid_before_end())
}

// Returns what each side would keep if this one canceled for the other's default. Money that
// came after an ending is always refunded.
pub fn Contract.settlement(self, by: Side) -> Settlement {
  claim result.refund + result.retained == @ledger.total
  claim result.retained.units == @cents_retained(by)
  claim result.compensation.units == max(0, -@cents_claimed(by))

  interest = @interest()
  claimed: Cash = match by {
    :buyer => -interest.credited
    :developer => interest.charged - interest.waived - interest.credited + @terms.forfeit()
  }

  settle(claimed, @ledger.total, @paid_since_end)
}

// Divides all that was `paid`. The developer retains what it has `claimed`, as far as the money
// from before the ending covers that, and refunds the rest. A claim below zero is compensation.
internal fn settle(claimed: Cash, paid: Money, paid_since_end: Money) -> Settlement {
  claim result.refund + result.retained == paid
  claim result.retained <= max(0, claimed)
  claim result.retained == max(0, claimed) or result.refund == paid_since_end

  // Money that came since is the buyer's, and never stands in for what was paid before.
  claim result.refund >= paid_since_end

  paid_before_end: Money = paid - paid_since_end
  retained = claimed.clamp(0, paid_before_end)
  Settlement { refund: paid - retained, retained, compensation: max(0, -claimed) }
}

// Brings a cancellation's settlement up to date, now that money has come or been returned.
fn settle_again(edit ending: Ending?, paid: Money, paid_since_end: Money) {
  if edit ending is some(:canceled(_, _, settlement)) {
    // The developer claims no more than it was left with. At most one of these is above zero.
    claimed: Cash = settlement.retained - settlement.compensation
    settlement = settle(claimed, paid, paid_since_end)
  }
}

// Returns what the developer owes the buyer, on top of any refund, now that the contract has ended.
// Until then it's zero.
pub fn Contract.compensation(self) -> Money {
  claim result.units == match @ending {
    none => 0
    some(:canceled(_, by, _)) => max(0, -@cents_claimed(by))
    some(:handed_over(_)) => max(0, -@cents_of_balance())
  }

  ending = @ending else return 0
  match ending {
    :canceled(_, _, settlement) => settlement.compensation
    :handed_over(_) => max(0, -@interest().balance())
  }
}

// How far the money toward the price is above what it has to cover. From a handover on, that
// includes any interest that's unpaid.
spec fn Contract.cents_in_excess(self) -> Int {
  interest = if @ending is some(:handed_over(_)) { max(0, @cents_of_balance()) } else { 0 }
  @ledger.toward_price.units - @terms.price.units - interest
}

// What the unit costs the buyer in all.
spec fn Contract.cents_of_cost(self) -> Int {
  @terms.price.units + @cents_charged() - @cents_credited() - @waived.units
}

// Returns what was paid beyond the price and, after a handover, beyond any unpaid interest.
pub fn Contract.overpaid(self) -> Money {
  claim result.units == max(0, @cents_in_excess())

  // A buyer who has the keys, and gets this back with the compensation, has paid just the cost.
  claim if @ending is some(:handed_over(_)) and result > 0 {
    @ledger.total.units - result.units - @compensation().units == @cents_of_cost()
  }

  max(0, @excess())
}

// Returns what's missing of the price and the interest after a handover, since a payment was
// returned. It bears no interest, and isn't in `due_now`.
pub fn Contract.still_owed(self) -> Money {
  claim result.units
    == if @ending is some(:handed_over(_)) { max(0, -@cents_in_excess()) } else { 0 }

  // A buyer who has the keys is asked for no more than the bank took back, and for just what makes
  // up the cost.
  claim result.units <= @ledger.cents_returned()
  claim if @ending is some(:handed_over(_)) and @cents_in_excess() <= 0 {
    @ledger.total.units + result.units - @compensation().units == @cents_of_cost()
  }

  if @ending is some(:handed_over(_)) { max(0, -@excess()) } else { 0 }
}

fn Contract.excess(self) -> Cash {
  interest: Money = if @ending is some(:handed_over(_)) { max(0, @interest().balance()) } else { 0 }
  @ledger.toward_price - @terms.price - interest
}
