// The payment history. It belongs to the contract and not to a buyer, and nothing ever leaves it.
import ./calendar { Day }
import ./events { Refusal }
import ./money { Money, PositiveMoney }
import ./names { name_key }

// `interest` is how much of the amount went to interest.
pub data Entry {
  on: Day,
  payer: Text,
  receipt: Text,
  amount: PositiveMoney,
  interest: Money = 0,
  is_after_end: Bool = false,  // It came after a cancellation or a handover.
  is_returned: Bool = false,
}

// A payment that the bank returned on this day. The receipt is as it was first entered.
pub data Return { on: Day, receipt: Text, amount: PositiveMoney }

pub type Ledger {
  pub readonly entries: List<Entry> = [],
  pub readonly returns: List<Return> = [],
  pub readonly total: Money = 0,         // Of the payments that weren't returned.
  pub readonly toward_price: Money = 0,  // The rest of the total went to interest.
  places: Map<Text, Size> = Map(),       // Where each entry is, by the `name_key` of its receipt.
}
  claim @total.units == @entries.sum(entry => entry.cents())
  claim @total.units - @toward_price.units == @entries.sum(entry => entry.cents_to_interest())
  claim @toward_price <= @total
  claim every entry in @entries { entry.interest <= entry.amount }

  // The total is all the payments, less those that were returned.
  claim @total.units == @entries.sum(entry => entry.amount.units) - @cents_returned()

  // `returns` has just the entries that were returned, and each of them once.
  claim are_returns_of(@returns, @entries)

  // `places` has just those of the entries.
  claim every at, entry in @entries { @places.get(name_key(entry.receipt)) == at }
  claim every key, at in @places { at < @entries.size and name_key(@entries[at].receipt) == key }

  // No receipt is entered twice, however it's typed.
  claim every later in 0..@entries.size {
    every earlier in 0..later {
      name_key(@entries[earlier].receipt) != name_key(@entries[later].receipt)
    }
  }

// What a payment counts for, in all and as interest.
pub spec fn Entry.cents(self) -> Int {
  if @is_returned { 0 } else { @amount.units }
}

pub spec fn Entry.cents_to_interest(self) -> Int {
  if @is_returned { 0 } else { @interest.units }
}

spec fn are_returns_of(listed: [Return], entries: [Entry]) -> Bool {
  opaque

  (every returned in listed {
    any entry in entries { returned.is_of(entry) }
  })
    and (every entry in entries {
      not entry.is_returned or any returned in listed { returned.is_of(entry) }
    })
    and every later in 0..listed.size {
      every earlier in 0..later {
        name_key(listed[earlier].receipt) != name_key(listed[later].receipt)
      }
    }
}

spec fn Return.is_of(self, entry: Entry) -> Bool {
  entry.is_returned and entry.receipt == @receipt and entry.amount == @amount
}

pub spec fn Ledger.cents_returned(self) -> Int { @returns.sum(each => each.amount.units) }

// Where the payment with this receipt is among the entries.
pub spec fn Ledger.place_of(self, receipt: Str) -> Size? {
  claim if result is some(at) {
    at < @entries.size and name_key(@entries[at].receipt) == name_key(receipt)
  } else {
    every entry in @entries { name_key(entry.receipt) != name_key(receipt) }
  }

  @places.get(name_key(receipt))
}

// This is `before` with the payment at this place returned, and nothing else changed.
pub spec fn Ledger.is_after_return(self, before: Ledger, at: Int, on: Day) -> Bool {
  before.entries.get(at) is some(entry)
    and @entries.size == before.entries.size
    and @entries[at] == Entry { ..entry, is_returned: true }
    and (every other in 0..@entries.size {
      other == at or @entries[other] == before.entries[other]
    })
    and @returns == before.returns + [Return { on, receipt: entry.receipt, amount: entry.amount }]
    and @total.units == before.total.units - entry.amount.units
    and @toward_price.units == before.toward_price.units - entry.amount.units + entry.interest.units
}

// The receipt is new, and the total can still be counted.
pub spec fn Ledger.has_room_for(self, receipt: Str, amount: PositiveMoney) -> Bool {
  @total.units + amount.units <= Int.max_value()
    and every entry in @entries { name_key(entry.receipt) != name_key(receipt) }
}

internal fn Ledger.new() -> Ledger { Ledger {} }

internal fn Ledger.add(edit self, take entry: Entry) {
  require entry.interest <= entry.amount and not entry.is_returned

  claim if succeeds { @entries == old @entries + [old entry] } else { identical(self, old self) }
  claim @returns == old @returns

  // A payment that was entered twice would also be refunded twice.
  receipt = name_key(entry.receipt)
  if @places.has(receipt) { fail Refusal.repeated_receipt }
  total = @total.checked_add(entry.amount) else fail Refusal.total_too_large
  @total = total
  @toward_price += entry.amount - entry.interest
  @places[receipt] = @entries.size
  @entries.push(entry)
}

// Returns the place among the entries of the payment with this receipt, if it can still be
// returned.
internal fn Ledger.find_returnable(self, receipt: Str) -> Size {
  at = @places.get(name_key(receipt)) else fail Refusal.unknown_receipt
  if @entries[at].is_returned { fail Refusal.already_returned }
  at
}

// Stops counting the payment at this place. It stays listed, and its receipt stays taken.
internal fn Ledger.mark_returned(edit self, at: Size, on: Day) {
  require at < @entries.size and not @entries[at].is_returned

  claim @is_after_return(old self, at, on)

  edit entry = @entries[at]
  entry.is_returned = true
  @total -= entry.amount
  @toward_price -= entry.amount - entry.interest
  @returns.push(Return { on, receipt: entry.receipt, amount: entry.amount })
}
