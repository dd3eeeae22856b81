// Payments that the bank returns. One counts for nothing from then on, but the past isn't redone.
part of contract

fn Contract.return_payment(edit self, receipt: Str) {
  at = @ledger.find_returnable(receipt)
  @ledger.mark_returned(at, @calendar_day)
}
