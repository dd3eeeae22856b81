// The library's entry point: replays the history of a sale, to get its contract on a given day.
part history, proofs/sale

import json { Json }
import ./calendar { Day }
import ./contract { Contract, Resale }
import ./events { Action, Event, Refusal, Side }
import ./ledger { Entry, Return }
import ./names { name_key }
import ./terms { Flaw, Name, Terms }

// The history may be in any order, except that one day's events happen as they're listed.
pub data Sale { terms: Terms, history: List<Event> = [] }

Sale is Json

// An event that couldn't have happened. Its `number` is its place in the history, counted from 1.
pub data RefusedEvent { number: Int, on: Day, refusal: Refusal }

RefusedEvent is Shown {
  fn text(self) -> Text { "event {@number}, on {@on}, is refused: {@refusal.message}" }
}

// Returns the contract as it stands after the events of `day`. Later events aren't looked at.
pub fn Sale.replay(self, day: Day) -> Contract fails Flaw | RefusedEvent {
  claim if succeeds { @is_as_of(result, day) }

  // No event that leaves a record is lost, none is made up, and no agreed delay counts twice.
  claim if succeeds {
    every event in @history { event.on > day or is_kept(event, result) }
  }

  claim if succeeds { @vouches_for(result, day) }
  claim if succeeds { @repeats_no_delay(day) }

  // What was paid is what the history says, whatever resales came between the payments.
  claim if succeeds { @accounts_for_money(result, day) }

  order = @order_up_to(day)
  var contract = Contract.new(@terms, if order.first() is some(at) { @history[at].on } else { day })
  for done, at in order {
    invariant identical(contract.terms, @terms)
    invariant every place in order[..done] { is_kept(@history[place], contract) }
    invariant @vouches_for(contract, day)
    invariant every later in 0..done {
      if @history[order[later]].action is :agreed_delay(_) {
        every earlier in 0..later { @history[order[earlier]] != @history[order[later]] }
      }
    }

    invariant cents_received(contract) == order[..done].sum(place => @cents_at(place))
    invariant @names_interest_of(contract)

    event = @history[at]
    contract.advance_to(event.on)
    spec before = contract
    contract.record(event.action) catch refusal {
      fail RefusedEvent { number: at + 1, on: event.on, refusal }
    }

    proof event_is_kept(before, event, contract)
    prove every place in order[..done] { is_kept(@history[place], contract) } by {
      event_stays_kept(@history[place], before, event, contract)
    }

    proof contract_stays_vouched_for(self, before, at, contract, day)
    proof money_stays_counted(self, before, at, contract)
  }

  contract.advance_to(day)
  contract
}

// The events that are dated after a replay's day: how many there are, and the day of the last.
internal data LeftOut { count: Size, last: Day }

// Returns what a replay up to `day` leaves out, if anything. One of those events may have a
// mistyped date, and belong in it.
internal fn Sale.left_out(self, day: Day) -> LeftOut? {
  later = @history.map(event => event.on).filter(on => on > day)
  LeftOut { count: later.size, last: try later.max() }
}

// Returns the places in the history of the events up to `day`, in the order in which they happened.
fn Sale.order_up_to(self, day: Day) -> List<Size> {
  claim every at in result { at < @history.size and @history[at].on <= day }
  claim every at, event in @history {
    if event.on <= day {
      any place in result { place == at }
    }
  }

  claim result.sum(at => @cents_at(at)) == @cents_paid_by(day)

  // They're by date, and those of one day are as they're listed.
  claim every later in 0..result.size {
    every earlier in 0..later {
      (first, second) = (result[earlier], result[later])
      @history[first].on < @history[second].on
        or (@history[first].on == @history[second].on and first < second)
    }
  }

  var order = List<Size>()
  for at, event in @history {
    invariant every later in 0..order.size {
      every earlier in 0..later { order[earlier] < order[later] }
    }

    if event.on <= day { order.push(at) }
  }

  order.sort_by(at => @history[at].on)
  order
}
