// The library's entry point: replays the history of a sale, to get its contract on a given day.
import json { Json }
import ./calendar { Day }
import ./contract { Contract }
import ./events { Action, Event, Refusal }
import ./ledger { Entry, Return }
import ./names { name_key }
import ./terms { Flaw, Terms }

// The history may be in any order, except that one day's events happen as they're listed.
pub data Sale { terms: Terms, history: List<Event> = [] }

Sale is Json

// An event that couldn't have happened. Its `number` is its place in the history, counted from 1.
pub data RefusedEvent { number: Int, on: Day, refusal: Refusal }

RefusedEvent is Shown {
  fn text(self) -> Text { "event {@number}, on {@on}, is refused: {@refusal.message}" }
}

// Returns the contract as it stands after the events of `day`. Later events aren't looked at.
pub fn Sale.replay(self, day: Day) -> Contract fails Flaw | RefusedEvent {
  claim if succeeds { identical(result.terms, @terms) and result.today() <= day }
  claim if succeeds and result.ending is none { result.today() == day }
  claim if succeeds { result.calendar_day == day }
  claim if succeeds { @vouches_for(result) }

  // What was paid is the sum of the history's payments, less those that were returned, whatever
  // resales came between them.
  claim if succeeds {
    result.ledger.total.units == @cents_paid_by(day) - result.ledger.cents_returned()
  }

  claim if succeeds and result.ending is some(:canceled(_, _, settlement)) {
    settlement.refund.units + settlement.retained.units
      == @cents_paid_by(day) - result.ledger.cents_returned()
  }

  // Each of those payments is listed with its day, receipt and amount, and nothing else is.
  claim if succeeds {
    every event in @history {
      if event.on <= day and event.action is :payment(_) {
        any entry in result.ledger.entries { is_entry_for(entry, event) }
      }
    }
  }

  claim if succeeds {
    every entry in result.ledger.entries {
      any event in @history { event.on <= day and is_entry_for(entry, event) }
    }
  }

  // Until the payments come to more than the price, they pay only the interest that they name.
  claim if succeeds and @cents_paid_by(day) <= @terms.price.units {
    @names_interest_of(result.ledger.entries)
  }

  // Each return is listed too, and no other.
  claim if succeeds {
    every event in @history {
      event.on > day or lists_if_return(result.ledger.returns, event)
    }
  }

  claim if succeeds { @vouches_for_returns(result.ledger.returns, day) }

  claim if succeeds { @vouches_for_resales(result) and @vouches_for_ending(result) }
  claim if succeeds {
    every event in @history { event.on > day or lists_if_resale(result, event) }
  }

  // No certificate, payment notice, delay or ending is lost.
  claim if succeeds {
    every event in @history { event.on > day or result.shows(event.action, event.on) }
  }

  // The same agreed delay never counts twice, wherever the two stand in the history.
  claim if succeeds {
    every at, event in @history {
      if event.on <= day and event.action is :agreed_delay(_) {
        every other in 0..@history.size { other == at or @history[other] != event }
      }
    }
  }

  order = @order_up_to(day)
  var contract = Contract.new(@terms, if order.first() is some(at) { @history[at].on } else { day })
  for done, at in order {
    invariant identical(contract.terms, @terms) and @vouches_for(contract)
    invariant @vouches_for_resales(contract) and @vouches_for_ending(contract)
    invariant every place in order[..done] { lists_if_resale(contract, @history[place]) }
    invariant every place in order[..done] {
      contract.shows(@history[place].action, @history[place].on)
    }

    invariant every later in 0..done {
      if @history[order[later]].action is :agreed_delay(_) {
        every earlier in 0..later { @history[order[earlier]] != @history[order[later]] }
      }
    }

    invariant @vouches_for_returns(contract.ledger.returns, day)
    invariant every place in order[..done] {
      lists_if_return(contract.ledger.returns, @history[place])
    }

    invariant contract.ledger.total.units + contract.ledger.cents_returned()
      == order[..done].sum(place => @cents_at(place))
    invariant every place in order[..done] {
      if @history[place].action is :payment(_) {
        any entry in contract.ledger.entries { is_entry_for(entry, @history[place]) }
      }
    }

    invariant every entry in contract.ledger.entries {
      any event in @history { event.on <= day and is_entry_for(entry, event) }
    }

    invariant contract.ledger.total.units + contract.ledger.cents_returned() > @terms.price.units
      or @names_interest_of(contract.ledger.entries)

    event = @history[at]
    contract.advance_to(event.on)
    spec before = contract
    contract.record(event.action) catch refusal {
      fail RefusedEvent { number: at + 1, on: event.on, refusal }
    }

    // After an ending, the event can only be a payment or a return, which leaves the rest as it
    // was.
    prove before.ending is none
      or (event.action is :payment(_) | :returned_payment(_)
        and identical(contract.building, before.building)
        and contract.resales == before.resales)
    prove if event.action is :returned_payment(_) {
      contract.ledger.returns.last() is some(returned)
        and contract.ledger.returns == before.ledger.returns + [returned]
        and is_return_for(returned, event)
    }

    prove @vouches_for(contract)
    prove @vouches_for_ending(contract)
  }

  contract.advance_to(day)
  contract
}

// Returns the places in the history of the events up to `day`, in the order in which they happened.
fn Sale.order_up_to(self, day: Day) -> List<Size> {
  claim every at in result { at < @history.size and @history[at].on <= day }
  claim every at, event in @history {
    if event.on <= day {
      any place in result { place == at }
    }
  }

  claim result.sum(at => @cents_at(at)) == @cents_paid_by(day)

  // They're by date, and those of one day are as they're listed.
  claim every later in 0..result.size {
    every earlier in 0..later {
      (first, second) = (result[earlier], result[later])
      @history[first].on < @history[second].on
        or (@history[first].on == @history[second].on and first < second)
    }
  }

  var order = List<Size>()
  for at, event in @history {
    invariant every later in 0..order.size {
      every earlier in 0..later { order[earlier] < order[later] }
    }

    if event.on <= day { order.push(at) }
  }

  order.sort_by(at => @history[at].on)
  order
}

spec fn Sale.cents_paid_by(self, day: Day) -> Int {
  @history.sum(event => if event.on <= day { cents_paid(event) } else { 0 })
}

spec fn Sale.cents_at(self, at: Int) -> Int {
  if 0 <= at < @history.size { cents_paid(@history[at]) } else { 0 }
}

spec fn cents_paid(event: Event) -> Int {
  if event.action is :payment(payment) { payment.amount.units } else { 0 }
}

spec fn is_entry_for(entry: Entry, event: Event) -> Bool {
  event.action is :payment(payment)
    and entry.on == event.on
    and entry.receipt == payment.receipt
    and entry.amount == payment.amount
}

// No more of any payment went to interest than it names.
spec fn Sale.names_interest_of(self, entries: [Entry]) -> Bool {
  every entry in entries {
    any event in @history {
      event.action is :payment(payment)
        and is_entry_for(entry, event)
        and entry.interest <= payment.interest
    }
  }
}

spec fn is_return_for(returned: Return, event: Event) -> Bool {
  event.action is :returned_payment(receipt)
    and returned.on == event.on
    and name_key(returned.receipt) == name_key(receipt)
}

spec fn lists_if_return(listed: [Return], event: Event) -> Bool {
  event.action is not :returned_payment(_)
    or any returned in listed { is_return_for(returned, event) }
}

spec fn Sale.vouches_for_returns(self, listed: [Return], day: Day) -> Bool {
  every returned in listed {
    any event in @history { event.on <= day and is_return_for(returned, event) }
  }
}

// Every certificate and payment notice that the contract relies on is in the history.
spec fn Sale.vouches_for(self, contract: Contract) -> Bool {
  every name, stage in contract.building.stages {
    match stage.work {
      :awaited => true
      :certified(day) => @has_certificate(name, day)
      :called(certified, notice) => @has_certificate(name, certified) and @has_notice(name, notice)
    }
  }
}

spec fn Sale.has_certificate(self, milestone: Str, day: Day) -> Bool {
  any event in @history {
    event.on == day and event.action is :certificate(name) and name == milestone
  }
}

spec fn Sale.has_notice(self, milestone: Str, day: Day) -> Bool {
  any event in @history {
    event.on == day and event.action is :payment_notice(name) and name == milestone
  }
}

// Every resale that the contract lists is in the history.
spec fn Sale.vouches_for_resales(self, contract: Contract) -> Bool {
  every resale in contract.resales {
    any event in @history {
      event.on == resale.on and event.action is :resale_to(buyer) and buyer == resale.to
    }
  }
}

spec fn lists_if_resale(contract: Contract, event: Event) -> Bool {
  :resale_to(buyer) = event.action else return true
  any resale in contract.resales { resale.on == event.on and resale.to == buyer }
}

// The contract's ending is in the history, and so is each notice of default that could lead to one.
spec fn Sale.vouches_for_ending(self, contract: Contract) -> Bool {
  if contract.notice_to_buyer is some(notice)
      and not @has_event(notice.on, :default_notice_by(:developer)) {
    return false
  }

  if contract.notice_to_developer is some(notice)
      and not @has_event(notice.on, :default_notice_by(:buyer)) {
    return false
  }

  ending = contract.ending else return true
  match ending {
    :canceled(day, by, _) => @has_event(day, :cancellation_by(by))
    :handed_over(day) => @has_event(day, :handover)
  }
}

spec fn Sale.has_event(self, day: Day, action: Action) -> Bool {
  any event in @history { event.on == day and event.action == action }
}
