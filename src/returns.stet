// Payments that the bank returns. One counts for nothing from then on, but the past isn't redone.
part of contract

fn Contract.return_payment(edit self, receipt: Str) {
  at = @ledger.find_returnable(receipt)
  if @undoing_refusal(@ledger.entries[at]) is some(refusal) { fail refusal }
  Entry { amount, interest, is_after_end, .. } = @ledger.entries[at]
  @ledger.mark_returned(at, @calendar_day)

  if @ending is not none {
    if is_after_end { @paid_since_end -= amount }
    if edit @ending is some(:canceled(_, _, settlement)) { settlement.refund -= amount }
  } else if edit @notice_to_buyer is some(notice) and at < notice.payments_before {
    // A notice didn't ask for money that counted as paid when it was given, so the buyer can't be
    // canceled on for that money without a new one.
    notice.total_demanded -= amount - interest
  }
}

// Returns why the contract couldn't stay as it ended without this payment, or none if it could.
// Money that came after the ending doesn't stand in for it.
fn Contract.undoing_refusal(self, entry: Entry) -> Refusal? {
  if entry.is_after_end { return none }
  match try @ending {
    :canceled(_, _, settlement) => {
      spare = settlement.refund - @paid_since_end
      if entry.amount > spare { :already_retained } else { none }
    }
    :handed_over(_) => {
      spare = @price_paid() - @terms.price
      if entry.amount - entry.interest > spare { :already_handed_over } else { none }
    }
  }
}
