// The payment history. It belongs to the contract and not to a buyer, and is only ever added to.
import unicode { name_key }
import ./calendar { Day }
import ./events { Refusal }
import ./money { Money, PositiveMoney }

// `interest` is how much of the amount went to interest.
pub data Entry { on: Day, payer: Text, receipt: Text, amount: PositiveMoney, interest: Money = 0 }

pub type Ledger {
  pub readonly entries: List<Entry> = [],
  pub readonly total: Money = 0,
  pub readonly toward_price: Money = 0,  // The rest of the total went to interest.
  receipts: Set<Text> = Set(),           // The `name_key` of each.
}
  claim @total.units == @entries.sum(entry => entry.amount.units)
  claim @total.units - @toward_price.units == @entries.sum(entry => entry.interest.units)
  claim @toward_price <= @total

  // `receipts` has just those of the entries.
  claim every entry in @entries { @receipts.has(name_key(entry.receipt)) }
  claim every key in @receipts {
    any entry in @entries { name_key(entry.receipt) == key }
  }

  // No receipt is entered twice, however it's typed.
  claim every later in 0..@entries.size {
    every earlier in 0..later {
      name_key(@entries[earlier].receipt) != name_key(@entries[later].receipt)
    }
  }

// The receipt is new, and the total can still be counted.
pub spec fn Ledger.has_room_for(self, receipt: Str, amount: PositiveMoney) -> Bool {
  @total.units + amount.units <= Int.max_value()
    and every entry in @entries { name_key(entry.receipt) != name_key(receipt) }
}

internal fn Ledger.new() -> Ledger { Ledger {} }

internal fn Ledger.add(edit self, take entry: Entry) {
  require entry.interest <= entry.amount

  claim if succeeds { @entries == old @entries + [old entry] } else { identical(self, old self) }

  // A payment that was entered twice would also be refunded twice.
  receipt = name_key(entry.receipt)
  if @receipts.has(receipt) { fail Refusal.repeated_receipt }
  total = @total.checked_add(entry.amount) else fail Refusal.total_too_large
  @total = total
  @toward_price += entry.amount - entry.interest
  @receipts.add(receipt)
  @entries.push(entry)
}
