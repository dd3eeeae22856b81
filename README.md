# offplan

offplan follows the sale of an apartment that's paid for as it's built. You give it the contract's
terms and what has happened so far. It tells you what's due, which side is behind, whether the unit
may be resold, canceled or handed over, and what each side would keep on cancellation. It's a command
for the staff of a sales gallery, and a [library](#the-library) for other programs.

## Read a report and enter a payment
Each sale is one JSON file. Build the command, copy the example, and ask for the report on a day:

    stet build
    cp examples/12b.json tmp/sale.json
    tmp/main tmp/sale.json --on 2027-01-08

The report begins with a summary:

```text
Unit          Harbor Tower 12B
Buyer         Ben Okafor
Price         400,000.00
Paid          155,000.50
Due now       64,999.50
As of         2027-01-08
Behind        the buyer
Buyer is      28 days late, under notice to cure by 2027-02-03
Developer is  on time
Suspended     the buyer's duties, from 2026-11-16 through 2026-11-25
```

Ben owes 64,999.50, and the developer may cancel if he hasn't paid it by February 3. His duties were
suspended for ten days in November, because the roof was late. Below the summary, tables show the
milestones, installments, any interest, payments, returns and resales, which actions are open today,
and what a cancellation would refund.

Now suppose that Ben pays. Open tmp/sale.json, and add this line just below `"history": [`:

```json
{"on": "2027-01-08", "action": {"payment": {"receipt": "R-400", "amount": 64999.50}}},
```

Run the last command again, and these rows of the summary have changed:

```text
Paid          220,000.00
Due now       0.00
Behind        neither side
Buyer is      on time
```

If a payment doesn't show, look for a row such as "Left out  1 later event, through 2072-01-08". Events
after the report's date aren't counted or judged, so that row may point to a mistyped year.

The command never changes the file, and reads standard input if you name none. If the terms contradict
themselves or an event couldn't have happened, it says why, prints no report and exits with 1. It exits
with 2 if the options or the input can't be read, with 3 if the report can't be written, and with 141
if a pipe's reader has gone.

## Writing a sale
[examples/12b.json](examples/12b.json) has every term but `interest`, which is the only optional one.
Amounts and percentages have up to two decimal places.

| Term | Meaning |
|-|-|
| `milestones` | Each has a `name` and a `promised` date. List them in the order of those dates. |
| `installments` | Each is `due` either `on` a date or at a `milestone`. They add up to the `price`. |
| `days_to_pay` | This is the time from a payment notice until its installments fall due. |
| `suspend_after_days` | When building is later than this, the buyer's duties are suspended. Nothing is due, and the buyer's time to pay, grace and time to cure all stand still. |
| `buyer_default`, `developer_default` | A side that's more than `grace_days` late is in default, and can be given notice. Once `cure_days` have passed after that, the other side may cancel. |
| `forfeit_percent` | A developer who cancels retains this share of the price, as far as it was paid. A buyer who cancels gets everything back. |
| `resale_percent` | This share of the price has to be paid before a resale. |
| `interest` | It has two yearly rates from 0 to 100, as in `{"buyer_percent": 12, "developer_percent": 3}`. |

Lateness from before the signing counts. So if the tower is already late when a unit is sold, put the
revised dates in its terms, or the developer may be in default from the start.

Each event in the `history` has a date, `on`, and one of these as its `action`. Events may be in any
order, but those of one day happen as they're listed.

| Action | It's accepted |
|-|-|
| `{"payment": {"receipt": "R-1", "amount": 500}}` | once for each receipt, at any time. It may name a part for `interest`, up to its amount |
| `{"returned_payment": "R-1"}` | once for each payment that's already recorded, at any time |
| `{"certificate": "roof"}` | once for each milestone, even before the signing |
| `{"payment_notice": "roof"}` | once, after the certificate, if the milestone has installments |
| `{"agreed_delay": {"milestone": "roof", "days": 30}}` | once for each date, milestone and number of days, so enter two equal delays on one day as their sum. It moves that milestone and the later ones |
| `{"default_notice_by": "buyer"}`, or `"developer"` | when the other side is in default, and not yet under notice |
| `{"cancellation_by": "buyer"}`, or `"developer"` | when the other side's time to cure is over, and it hasn't cured |
| `{"resale_to": "Ben"}` | when enough is paid, nothing is overdue, no interest is owed, and the buyer is someone else |
| `"handover"` | when every milestone is certified, the whole price is paid, and no interest is owed |
| `"interest_waiver"` | when the buyer owes interest. It waives all of it |

Only the first three may come before the signing, and only the first two after an *ending*, which is a
cancellation or a handover. A developer can't give notice of default or cancel during a suspension, or
while in default itself.

### Look-alikes
Two receipts, or two buyers' names, are the same if they differ only in case, in how an accent is
encoded, in spaces at either end or in invisible characters. The letters i, ı, I and İ count as one, as
does every dash or hyphen, and a run of spaces of any kind is one space. "R7", "R 7" and "R-7" are
different, and other look-alikes, such as a Cyrillic А for A, still differ too. Reports show what was
typed.

### Limits on amounts
No amount, nor "Paid", can be more than 92,233,720,368,547,758.07. With interest, the same goes for
the price plus the most that it could bear, which is the higher rate on all of it from the signing
through 9999-12-31. Terms that go over that are refused. A price of up to 9,000,000,000,000 never does,
whatever the rates and dates.

## How the money is counted
"Paid" is all the money that wasn't returned. Only what went toward the price, and not to interest,
counts for installments, a cure, a resale or a handover. What goes beyond the price is "Overpaid".

**Returned payments.** From the moment that the bank returns a payment, it counts for nothing. Its
installments are unpaid again, with their old due dates, and what went to interest comes off the
interest paid. Nothing is worked backward, so past charges, credit and resales stand, and a notice that
has lapsed stays lapsed. The payment stays listed and its receipt stays taken, so a check that's
presented again needs a new one.

**Interest.** If the terms have `interest`, it counts each day after the signing, through the day of
any ending. Paying one day late costs one day, even within the grace period.

- On a day that isn't suspended, the buyer is *charged* the buyer's rate on what's unpaid of the
  installments that were due before it.
- On a day when any uncertified milestone is past its promised date, suspended or not, the buyer is
  *credited* the developer's rate on what's paid toward the price, up to the price.

Interest is simple, a year has 365 days, and only the two totals are rounded, down to a cent. The
*balance* is what's charged, less what's credited, waived and paid. If it's above zero, the buyer owes
interest. That's never in "Due now" or in a notice, and credit never pays an installment.

Of the payment `{"receipt": "R-9", "amount": 500, "interest": 40}`, 40 goes to interest and the rest
toward the price. Whatever would go beyond the price goes to interest too. In both cases interest takes
no more than is owed at that moment, and after an ending it takes nothing.

| Ending | The developer retains | The buyer's compensation, on top of any refund |
|-|-|-|
| The developer cancels | Its claim, as far as anything was paid before the ending. That's the forfeit, plus what's charged, less what's waived and credited. | What that claim is below zero |
| The buyer cancels | Nothing | The whole credit |
| Handover | | What the balance is below zero |

**After an ending.** Later payments, even on the same day, count in "Paid" and "Overpaid", and are
summed in "Paid since". After a cancellation they cure nothing and are refunded in full. A return then
leaves the compensation alone, but the developer retains no more than what's left of the payments from
before the cancellation. After a handover, all the money toward the price is compared with the price
plus any interest balance above zero. An excess is "Overpaid", and a shortfall is "Still owed", which
bears no interest and isn't "Due now".

[NOTES.md](NOTES.md) has the finer rules.

## The library
The library reads and writes nothing. Add it to a project with `stet add DIR gallery/offplan`, where
DIR is this folder. [offplan.stet](offplan.stet) lists what it offers.

```stet
import json
import gallery/offplan { Day, Name, Sale }

// Replays a sale, and then tries to resell it.
pub fn resell(sale_json: Str, today: Day, new_buyer: Str) -> Text {
  buyer = Name.of(new_buyer) else return "the new buyer needs a name"
  var contract = json.decode_strict<Sale>(sale_json).replay(today)
  contract.record(:resale_to(buyer)) catch refusal { return refusal.message }
  "{contract.buyer} takes over {contract.ledger.total} in payments"
}
```

A `Contract` moves on by `advance_to(day)` and `record(action)`, and its amounts are the same however
you step through the days. Once it has ended, `today()` stays on its last day, and `advance_to` moves
only `calendar_day`, which dates any later payment or `:returned_payment(receipt)`.

| To learn | Use |
|-|-|
| What's due, and who is behind | `due_now()`, `standing(side)` and `offplan.lines(contract)` |
| Why an action isn't open, or none if it is | `resale_refusal()`, `handover_refusal()`, `waiver_refusal()`, `cancellation_refusal(side)`, `default_notice_refusal(side)` and `payment_notice_refusal(milestone)` |
| What was paid | `ledger.total`, and `ledger.toward_price`, which leaves out interest. `ledger.entries` has every payment, with `is_returned`, and `ledger.returns` has the returns. |
| The interest | `interest()`, its `balance()`, and `interest_owed()` |
| What a cancellation would settle | `settlement(side)`, which is always a projection |
| What was really settled | `ending`, `paid_since_end`, `compensation()`, `overpaid()` and `still_owed()` |

A call panics if `advance_to` is given a day before `today()`, or a name or an amount doesn't fit its
type. So check what people type with `Name.of` or `PositiveMoney.of`, as the example does. Reading JSON
checks it for you. Overflow panics too, which interest may cause if you go past 9999-12-31.

## What's proved
`stet prove` shows that these hold for all terms and histories that are accepted. The proofs begin at a
`Sale` and stop at a `Contract` and its installments, so they cover neither the JSON nor the report.

- A milestone installment never falls due before its certificate, its notice and its time to pay. The
  amount due is exactly what has fallen due and isn't paid, or nothing in a suspension or after an ending.
- A contract accepts each action exactly when [Writing a sale](#writing-a-sale) says that it does, and a
  refused one changes nothing.
- A replay lists just the payments, returns and resales of the history up to its day, and "Paid" is the
  payments less the returns. A resale leaves the payment history exactly as it was.
- A day after the signing is suspended exactly when building is too late. Only an agreed delay moves a
  promised date, and the same delay never counts twice.
- Nobody is canceled on without a notice and the full time to cure, or once they've cured. The keys are
  handed over only when all the work is certified and the whole price is paid.
- Each day that `advance_to` passes is charged and credited as described above. A buyer is never charged
  for a suspended day or on money that isn't overdue, and unpaid interest alone is no default.
- On cancellation, the refund and the retained amount add up to what was paid. They, the compensation,
  "Overpaid" and "Still owed" are as described above. No later payment or return changes how or when a
  contract ended, and the retained amount never rises.

`stet prove --list-claims` prints the claims in full.

## What's only tested
`stet test --scripts` runs the tests. A separate day-by-day model is compared with the library on
thousands of random histories, and checks these:

- The days late, the developer's last day to cure, whether a late side is shown in grace or in default,
  the order of installments that tie, and that a new buyer never inherits a notice of default.
- That a replay carries out every event once and in its turn, accepts every history that could have
  happened, and otherwise names the event that couldn't have.
- The interest over a whole history, since only what each step adds is proved.

Random inputs also test which spellings count as the same, and the row "Left out". Only examples test
which terms are refused, that the limit on the price leaves room for its interest, the reasons given for
refusals, reading JSON, the printed report, and the two examples on this page.

Scripts try sales far larger than any real one. One with 1,000 milestones, as many suspensions and
105,000 events takes a few seconds, though twice as many milestones can take eight times as long.
