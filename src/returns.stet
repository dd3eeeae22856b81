// Payments that the bank returns. One counts for nothing from then on, but the past isn't redone.
part of contract

// The payment is recorded and still counts. Nothing about the contract stands in the bank's way.
spec fn Contract.may_return(self, receipt: Str) -> Bool {
  @ledger.place_of(receipt) is some(at) and not @ledger.entries[at].is_returned
}

// This is `before` with that payment returned. Nothing has begun, ended or been undone.
pub spec fn Contract.has_returned(self, before: Contract, receipt: Str) -> Bool {
  before.ledger.place_of(receipt) is some(at)
    and @ledger.is_after_return(before.ledger, at, @calendar_day)
    and (@ending is none) == (before.ending is none)
    and @notice_to_buyer?.on == before.notice_to_buyer?.on
    and (@ending is none or @notice_to_buyer == before.notice_to_buyer)
    and identical(self, Contract {
      ..before,
      ledger: @ledger,
      paid_since_end: @paid_since_end,
      notice_to_buyer: @notice_to_buyer,
      ending: @ending,
    })
}

fn Contract.return_payment(edit self, receipt: Str) {
  claim succeeds == (old self).may_return(receipt)
  claim if succeeds { @has_returned(old self, receipt) } else { identical(self, old self) }
  claim if old @ending is none { @keeps_to_notice_of(old self) }
  claim @keeps_ending_of(old self)

  at = @ledger.find_returnable(receipt)
  Entry { amount, interest, is_after_end, .. } = @ledger.entries[at]
  @ledger.mark_returned(at, @calendar_day)

  if @ending is not none {
    if is_after_end { @paid_since_end -= amount }
    settle_again(edit @ending, @ledger.total, @paid_since_end)
  } else if edit @notice_to_buyer is some(notice) and at < notice.payments_before {
    // A notice didn't ask for money that counted as paid when it was given, so the buyer can't be
    // canceled on for that money without a new one.
    notice.total_demanded -= amount - interest
  }
}
