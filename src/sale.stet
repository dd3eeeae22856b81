// The library's entry point: replays the history of a sale, to get its contract on a given day.
import json { Json }
import ./calendar { Day }
import ./contract { Contract }
import ./events { Event, Refusal }
import ./terms { Terms }

// The history may be in any order, except that one day's events happen as they're listed.
pub data Sale { terms: Terms, history: List<Event> = [] }

Sale is Json

// An event that couldn't have happened. Its `number` is its place in the history, counted from 1.
pub data RefusedEvent { number: Int, on: Day, refusal: Refusal }

RefusedEvent is Shown {
  fn text(self) -> Text { "event {@number}, on {@on}, is refused: {@refusal.message}" }
}

// Returns the contract as it stands after the events of `day`. Later events aren't looked at. Fails
// with a terms.Flaw or a RefusedEvent.
pub fn Sale.replay(self, day: Day) -> Contract {
  claim if succeeds { identical(result.terms, @terms) and result.today() <= day }
  claim if succeeds { @vouches_for(result) }

  var order = List<Size>()
  for at, event in @history {
    if event.on <= day { order.push(at) }
  }

  order.sort_by(at => @history[at].on)

  var contract = Contract.new(@terms, if order.first() is some(at) { @history[at].on } else { day })
  for at in order {
    invariant identical(contract.terms, @terms) and @vouches_for(contract)

    event = @history[at]
    contract.advance_to(event.on)
    contract.record(event.action) catch refusal {
      fail RefusedEvent { number: at + 1, on: event.on, refusal }
    }
  }

  contract.advance_to(day)
  contract
}

// Every certificate and payment notice that the contract relies on is in the history.
spec fn Sale.vouches_for(self, contract: Contract) -> Bool {
  every name, stage in contract.building.stages {
    match stage.work {
      :awaited => true
      :certified(day) => @has_certificate(name, day)
      :called(certified, notice) => @has_certificate(name, certified) and @has_notice(name, notice)
    }
  }
}

spec fn Sale.has_certificate(self, milestone: Str, day: Day) -> Bool {
  any event in @history {
    event.on == day and event.action is :certificate(name) and name == milestone
  }
}

spec fn Sale.has_notice(self, milestone: Str, day: Day) -> Bool {
  any event in @history {
    event.on == day and event.action is :payment_notice(name) and name == milestone
  }
}
