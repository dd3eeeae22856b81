// What it means for a contract to agree with the history that it was replayed from. These are the
// terms in which `Sale.replay` makes its claims.
part of sale

// The contract has the sale's terms, and has come as far as `day`, or to an ending before it.
spec fn Sale.is_as_of(self, contract: Contract, day: Day) -> Bool {
  identical(contract.terms, @terms)
    and contract.calendar_day == day
    and contract.clock.today <= day
    and (contract.ending is not none or contract.clock.today == day)
}

// The contract keeps this event, with its day. A notice of default or a waiver leaves no lasting
// record.
spec fn is_kept(event: Event, contract: Contract) -> Bool {
  match event.action {
    :payment(_) => any entry in contract.ledger.entries { is_entry_for(entry, event) }
    :returned_payment(_) => any each in contract.ledger.returns { is_return_for(each, event) }
    :resale_to(_) => any resale in contract.resales { is_resale_for(resale, event) }
    :certificate(_) | :payment_notice(_) | :agreed_delay(_) | :cancellation_by(_) | :handover =>
      contract.shows(event.action, event.on)
    :default_notice_by(_) | :interest_waiver => true
  }
}

spec fn is_entry_for(entry: Entry, event: Event) -> Bool {
  event.action is :payment(payment)
    and entry.on == event.on
    and entry.receipt == payment.receipt
    and entry.amount == payment.amount
}

spec fn is_return_for(returned: Return, event: Event) -> Bool {
  event.action is :returned_payment(receipt)
    and returned.on == event.on
    and name_key(returned.receipt) == name_key(receipt)
}

spec fn is_resale_for(resale: Resale, event: Event) -> Bool {
  event.action is :resale_to(buyer) and resale.on == event.on and resale.to == buyer
}

// The history has an event for each of these things that the contract has.
spec fn Sale.vouches_for(self, contract: Contract, day: Day) -> Bool {
  @vouches_for_payments(contract, day)
    and @vouches_for_returns(contract, day)
    and @vouches_for_resales(contract)
    and @vouches_for_certificates_and_payment_notices(contract)
    and @vouches_for_default_notices(contract)
    and @vouches_for_ending(contract)
}

spec fn Sale.vouches_for_payments(self, contract: Contract, day: Day) -> Bool {
  every entry in contract.ledger.entries {
    any event in @history { event.on <= day and is_entry_for(entry, event) }
  }
}

spec fn Sale.vouches_for_returns(self, contract: Contract, day: Day) -> Bool {
  every returned in contract.ledger.returns {
    any event in @history { event.on <= day and is_return_for(returned, event) }
  }
}

spec fn Sale.vouches_for_resales(self, contract: Contract) -> Bool {
  every resale in contract.resales {
    any event in @history { is_resale_for(resale, event) }
  }
}

spec fn Sale.vouches_for_certificates_and_payment_notices(self, contract: Contract) -> Bool {
  every name: Text {
    match contract.building.work(name) {
      :awaited => true
      :certified(day) =>
        Name.of(name) is some(milestone) and @has_event(day, :certificate(milestone))
      :called(certified, notice) => Name.of(name) is some(milestone)
        and @has_event(certified, :certificate(milestone))
        and @has_event(notice, :payment_notice(milestone))
    }
  }
}

spec fn Sale.vouches_for_default_notices(self, contract: Contract) -> Bool {
  every by in Side.all {
    given = if by is :buyer {
      contract.notice_to_developer?.on
    } else {
      contract.notice_to_buyer?.on
    }

    if given is some(day) { @has_event(day, :default_notice_by(by)) } else { true }
  }
}

spec fn Sale.vouches_for_ending(self, contract: Contract) -> Bool {
  match contract.ending {
    none => true
    some(:canceled(day, by, _)) => @has_event(day, :cancellation_by(by))
    some(:handed_over(day)) => @has_event(day, :handover)
  }
}

spec fn Sale.has_event(self, day: Day, action: Action) -> Bool {
  any event in @history { event.on == day and event.action == action }
}

// No agreed delay up to `day` has a twin, wherever the two stand in the history.
spec fn Sale.repeats_no_delay(self, day: Day) -> Bool {
  every at, event in @history {
    event.on > day
      or event.action is not :agreed_delay(_)
      or every other in 0..@history.size { other == at or @history[other] != event }
  }
}

// "Paid" is the history's payments, less those that were returned, and a cancellation divides just
// that.
spec fn Sale.accounts_for_money(self, contract: Contract, day: Day) -> Bool {
  paid = @cents_paid_by(day) - contract.ledger.cents_returned()
  is_all_divided = if contract.ending is some(:canceled(_, _, settlement)) {
    settlement.refund.units + settlement.retained.units == paid
  } else {
    true
  }

  contract.ledger.total.units == paid and is_all_divided and @names_interest_of(contract)
}

// Until the payments come to more than the price, they pay only the interest that they name.
spec fn Sale.names_interest_of(self, contract: Contract) -> Bool {
  cents_received(contract) > @terms.price.units or every entry in contract.ledger.entries {
    any event in @history {
      event.action is :payment(payment)
        and is_entry_for(entry, event)
        and entry.interest <= payment.interest
    }
  }
}

// All the payments that a contract lists, even those that were returned.
spec fn cents_received(contract: Contract) -> Int {
  contract.ledger.total.units + contract.ledger.cents_returned()
}

spec fn Sale.cents_paid_by(self, day: Day) -> Int {
  @history.sum(event => if event.on <= day { cents_paid(event) } else { 0 })
}

spec fn Sale.cents_at(self, at: Int) -> Int {
  if 0 <= at < @history.size { cents_paid(@history[at]) } else { 0 }
}

spec fn cents_paid(event: Event) -> Int {
  if event.action is :payment(payment) { payment.amount.units } else { 0 }
}
