// How one more event keeps a contract in agreement with its history.
part of sale

// The contract was `before`, on the event's day, and has just accepted the event. This is what
// `Contract.record` claims, so far as the lemmas need it.
spec fn is_step(before: Contract, event: Event, after: Contract) -> Bool {
  before.calendar_day == event.on
    and (before.ending is none or event.action is :payment(_) | :returned_payment(_))
    and after.has_recorded(before, event.action)
    and after.keeps_ending_of(before)
    and (event.action is not :returned_payment(_)
      or (after.ledger.returns.last() is some(returned) and is_return_for(returned, event)))
}

proof fn event_is_kept(before: Contract, event: Event, after: Contract) {
  require is_step(before, event, after)

  claim is_kept(event, after)
}

proof fn event_stays_kept(earlier: Event, before: Contract, event: Event, after: Contract) {
  require is_kept(earlier, before) and is_step(before, event, after)

  claim is_kept(earlier, after)
}

proof fn contract_stays_vouched_for(
  sale: Sale,
  before: Contract,
  at: Int,
  after: Contract,
  day: Day,
) {
  require sale.history.get(at) is some(event) and event.on <= day and is_step(before, event, after)
  require sale.vouches_for(before, day)

  claim sale.vouches_for(after, day)

  prove sale.vouches_for_certificates_and_payment_notices(after)
}

proof fn money_stays_counted(sale: Sale, before: Contract, at: Int, after: Contract) {
  require sale.history.get(at) is some(event) and is_step(before, event, after)
  require identical(before.terms, sale.terms) and sale.names_interest_of(before)

  claim cents_received(after) == cents_received(before) + sale.cents_at(at)
  claim sale.names_interest_of(after)

  event = sale.history[at]
  prove cents_received(after) == cents_received(before) + sale.cents_at(at) by {
    cases event.action
  }

  prove sale.names_interest_of(after) by { cases event.action }
}
