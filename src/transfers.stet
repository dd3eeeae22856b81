// The two ways in which a unit changes hands: a resale of the contract, and the handover.
part of contract

pub data Resale { on: Day, from: Text, to: Text }

// Whose the contract was after this many resales.
spec fn Contract.owner_after(self, count: Int) -> Text {
  if @resales.get(count - 1) is some(resale) { resale.to } else { @terms.buyer }
}

spec fn Contract.may_resell(self) -> Bool {
  @is_in_force()
    and @ledger.toward_price.units >= @cents_overdue(@terms.installments, 0)
    and @ledger.toward_price.units * 10_000 >= @terms.price.units * @terms.resale_percent.units
    and @cents_of_balance() <= 0
}

spec fn Contract.may_resell_to(self, buyer: Str) -> Bool {
  @may_resell() and name_key(buyer) != name_key(@buyer)
}

// The resale is listed with its day, its seller and its buyer, and nothing else changes.
spec fn Contract.has_resold_to(self, before: Contract, buyer: Str) -> Bool {
  @buyer == buyer
    and @resales == before.resales + [Resale { on: @clock.today, from: before.buyer, to: @buyer }]
    and identical(self, Contract { ..before, buyer: @buyer, resales: @resales })
}

// Returns why the buyer can't sell the contract on today, or none if they can.
pub fn Contract.resale_refusal(self) -> Refusal? {
  claim (result is none) == @may_resell()

  if @closed_refusal() is some(refusal) { return refusal }
  if @arrears() > 0 { return :in_arrears }
  if not reaches_share(@ledger.toward_price, @terms.price, @terms.resale_percent) {
    return :too_little_paid
  }

  if @interest_owed() > 0 { :owes_interest } else { none }
}

// The new buyer steps into the old one's place, with the same payments, deadlines and notices.
fn Contract.resell(edit self, to: Str) {
  claim succeeds == (old self).may_resell_to(to)
  claim if succeeds { @has_resold_to(old self, to) } else { identical(self, old self) }

  // Interest is the last reason that's given, even after the buyer's name.
  refusal = @resale_refusal()
  if name_key(to) == name_key(@buyer) and refusal is none | some(:owes_interest) {
    fail Refusal.same_buyer
  }

  if refusal is some(reason) { fail reason }
  @resales.push(Resale { on: @today(), from: @buyer, to })
  @buyer = to
}

spec fn Contract.may_hand_over(self) -> Bool {
  @is_in_force()
    and @ledger.toward_price >= @terms.price
    and @cents_of_balance() <= 0
    and every _, stage in @building.stages { stage.work is not :awaited }
}

// The keys are handed over only when the whole price is paid at that moment.
spec fn Contract.has_handed_over(self, before: Contract) -> Bool {
  @ledger.toward_price >= @terms.price
    and identical(self, Contract { ..before, ending: :handed_over(@clock.today) })
}

// Returns why the keys can't be handed over today, or none if they can.
pub fn Contract.handover_refusal(self) -> Refusal? {
  claim (result is none) == @may_hand_over()

  if @closed_refusal() is some(refusal) { return refusal }
  if @building.oldest_promise() is not none { return :unfinished }
  if @ledger.toward_price < @terms.price { return :not_paid_in_full }
  if @interest_owed() > 0 { :owes_interest } else { none }
}

fn Contract.hand_over(edit self) {
  claim succeeds == (old self).may_hand_over()
  claim if succeeds { @has_handed_over(old self) } else { identical(self, old self) }

  if @handover_refusal() is some(refusal) { fail refusal }
  @ending = :handed_over(@today())
}
