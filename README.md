# offplan

A library, and a small command, for apartments that are paid for as they're built. Give it a
contract's terms and its history. It says what's due, which side is behind, whether the unit may be
resold, canceled or handed over, and what each side would keep on cancellation.

## The command

    stet build
    tmp/main examples/12b.json --on 2027-01-08

The report begins as below, and goes on to the milestones, installments, any interest, payments,
returns, resales, open actions and settlements.

    Unit          Harbor Tower 12B
    Buyer         Ben Okafor
    Price         400,000.00
    Paid          155,000.50
    Due now       64,999.50
    As of         2027-01-08
    Behind        the buyer
    Buyer is      28 days late, under notice to cure by 2027-02-03
    Developer is  on time
    Suspended     the buyer's duties, from 2026-11-16 through 2026-11-25

With no file, it reads standard input. It exits with 1 if the terms contradict themselves or an event
couldn't have happened, with 2 if the options or the input can't be read, and with 3 if the report
can't be written. If a pipe's reader has gone, it exits with 141, as other commands do.

## The input
[examples/12b.json](examples/12b.json) has every term but `interest`, which is the only optional one.
Amounts and percentages have up to two decimal places.

| Term | Meaning |
|-|-|
| `milestones` | Each has a `name` and a `promised` date. List them in the order of those dates. |
| `installments` | Each is `due` either `on` a date or at a `milestone`. They add up to the `price`. |
| `days_to_pay` | The time from a payment notice until its installments fall due. |
| `suspend_after_days` | When building is later than this, the buyer's duties are suspended. Nothing is due, and the buyer's time to pay, grace and time to cure all stand still. |
| `buyer_default`, `developer_default` | A side that's more than `grace_days` late is in default, and can be given notice. Once `cure_days` have passed after that, the other side may cancel. |
| `forfeit_percent` | The share of the price that the developer retains on canceling, as far as it was paid. A buyer who cancels gets everything back. |
| `resale_percent` | The share of the price that has to be paid before a resale. |
| `interest` | Two yearly rates from 0 to 100, as in `{"buyer_percent": 12, "developer_percent": 3}`. See [Interest](#interest). |

A unit that's sold in a tower that's already late needs the revised dates in its terms. Lateness from
before the signing counts, so with the original dates the developer may be in default from the start.

Each event in the `history` has a date, `on`, and one of these as its `action`. Events may be in any
order, but those of one day happen as they're listed. Events after the report's date count for nothing,
and aren't judged. If there are any, the first table ends with a row such as "Left out  2 later events,
through 2072-01-08", so look there for a mistyped year.

| Action | It's accepted |
|-|-|
| `{"certificate": "roof"}` | once for each milestone |
| `{"payment_notice": "roof"}` | once, after the certificate, if the milestone has installments |
| `{"payment": {"receipt": "R-1", "amount": 500}}` | once for each receipt, even after a cancellation or a handover. It may name a part for `interest`, up to its amount |
| `{"returned_payment": "R-1"}` | once for each payment that's already recorded, even before the signing or after an ending. See [Returned payments](#returned-payments) |
| `{"agreed_delay": {"milestone": "roof", "days": 30}}` | once for each date, milestone and number of days, and moves that milestone and the later ones |
| `{"default_notice_by": "buyer"}`, or `"developer"` | when the other side is in default, and not yet under notice |
| `{"cancellation_by": "buyer"}`, or `"developer"` | when the other side's time to cure is over, and it hasn't cured |
| `{"resale_to": "Ben"}` | when enough is paid, nothing is overdue, and no interest is owed |
| `"handover"` | when every milestone is certified, the price is paid, and no interest is owed |
| `"interest_waiver"` | when the buyer owes interest, and waives all of it |

A developer can't give notice of default or cancel during a suspension, or while in default itself.

Two receipts, or two buyers' names, are the same if they differ only in case, in how an accent is
encoded, in spaces at either end or in invisible characters. The letters i, ı, I and İ count as one, as
does every dash or hyphen, and a run of spaces of any kind is one space. "R7", "R 7" and "R-7" are
different, and other look-alikes, such as a Cyrillic А for A, still differ too. Reports show what was
typed.

A delay that repeats another's date, milestone and days is taken for a slip, and refused. So enter two
real, equal delays on one day as one, for their sum.

A payment after a cancellation or a handover, even later on the same day, counts in "Paid" and
"Overpaid", and the report sums such payments in a row, "Paid since". After a handover it first makes
up anything that's still owed. After a cancellation it cures nothing, and all of it is refunded, even
if the developer retained less than the forfeit.

### Returned payments
From the moment that the bank returns a payment, all of it counts for nothing. Its installments are
unpaid again, with the due dates that they had, and what went to interest comes off the interest paid.
It keeps its row in the report, and a table "Returned" follows the payments. Its receipt stays taken,
so a check that's presented again needs a new one.

Nothing is worked backward. What was charged and credited through that day stays, a notice that has
lapsed stays lapsed, and a resale stands. A notice that stands asks for no more than it did: if the
payment came before it, that money needs a new notice.

A contract that has ended stays as it ended. After a cancellation, the developer retains what it did,
but no more than what's left of the payments from before it. Later money is still refunded in full,
and the compensation stays.

After a handover, the money toward the price, later payments included, is compared with the price plus
any interest balance above zero. An excess is "Overpaid", and a shortfall is "Still owed", which bears
no interest and isn't "Due now".

### Interest
If the terms have `interest`, each day after the signing counts, through the day of any ending. A day
is judged as it begins, so paying one day late costs one day, even within the grace period.

- On a day that isn't suspended, the buyer is *charged* the buyer's rate on what's unpaid of the
  installments that were due before it.
- On a day when any uncertified milestone is past its promised date, suspended or not, the buyer is
  *credited* the developer's rate on what's paid toward the price, up to the price. Several late
  milestones count once, and an agreed delay takes nothing back.

Interest is simple, and a year has 365 days. Each total is summed exactly, and then rounded down to a
cent. The *balance* is what's charged, less what's credited, waived and paid. If it's above zero, the
buyer owes interest, which bars a resale or a handover, even in a suspension. It's never in "Due now"
or in a notice, and credit never pays an installment. The account goes on unchanged after a resale.

Of the payment `{"receipt": "R-9", "amount": 500, "interest": 40}`, 40 goes to interest, as far as any
is owed, and the rest goes toward the price. Whatever would go beyond the price goes to interest too,
named or not, as far as any is owed at that moment. Earlier payments never move, and after an ending
none goes to interest. "Paid" is all the money, but only what went toward the price counts for
installments, a cure, the resale share, the handover and "Overpaid".

| Ending | The developer retains | Compensation, on top of any refund |
|-|-|-|
| The developer cancels | Its claim, as far as anything was paid before the ending. That's the forfeit, plus what's charged, less what's waived and credited. | What that claim is below zero |
| The buyer cancels | Nothing | The whole credit |
| Handover | | What the balance is below zero |

### Limits on amounts
No amount, nor "Paid", can be more than 92,233,720,368,547,758.07. With interest, the same goes for
the price plus the most that it could bear: the higher rate on all of it, from the
signing through 9999-12-31. Terms that go over that are refused. A price of up to 9,000,000,000,000
never does, whatever the rates and dates.

[NOTES.md](NOTES.md) has the finer rules.

## The library
The library reads and writes nothing. Add it to a project with `stet add DIR gallery/offplan`, where
DIR is this folder. [offplan.stet](offplan.stet) lists what it offers.

```stet
import json
import gallery/offplan { Day, Name, Sale }

// Replays a sale, and then tries to resell it.
pub fn resell(sale_json: Str, today: Day, new_buyer: Str) -> Text {
  buyer = Name.of(new_buyer) else return "the new buyer needs a name"
  var contract = json.decode_strict<Sale>(sale_json).replay(today)
  contract.record(:resale_to(buyer)) catch refusal { return refusal.message }
  "{contract.buyer} takes over {contract.ledger.total} in payments"
}
```

A `Contract` moves on by `advance_to(day)` and `record(action)`. Ask it for `due_now()`,
`standing(side)` and `settlement(side)`. `resale_refusal()`, `handover_refusal()`,
`cancellation_refusal(side)`, `default_notice_refusal(side)` and `payment_notice_refusal(milestone)`
say why an action isn't open, or return none if it is. `offplan.lines(contract)` lists the
installments. `settlement(side)` is always a projection, and what was really settled is in `ending`.

`interest()` gives what's charged, credited, waived and paid, and their `balance()`. The amounts are
the same however you step through the days. There are also `interest_owed()`, `waiver_refusal()` and,
once the contract has ended, `compensation()`. `ledger.total` is all the money that wasn't returned, and
`ledger.toward_price` leaves out what went to interest.

Record a return with `record(:returned_payment(receipt))`. `ledger.returns` lists them, and the payment
stays in `ledger.entries` with `is_returned` set. `overpaid()` and `still_owed()` give the report's rows
of those names, or zero. After a handover, `lines` shows an installment that's left unpaid as
`still_owed`.

Once a contract has ended, `today()` stays on its last day. To record a later payment or return, call
`advance_to` with its date as usual, which moves only `calendar_day`. A payment is added to
`paid_since_end`, and to the refund in `ending` and in `settlement(side)`.

## What's proved
These hold for all terms and histories that are accepted. A *running day* is one that isn't suspended.
An installment, a notice's demand or the price is *paid* only by money that went toward the price.
A payment counts until its return is recorded.

**Installments**
- A milestone installment has no due date until the history has its certificate and then its notice,
  and that date is at least `days_to_pay` after the notice. The amount due, the arrears and a notice
  of default never ask for an installment sooner.
- A due date is the running day on which the installment's time runs out, counting only running days
  from its notice, or from the signing if it's dated. The amount due is exactly what has fallen due
  and isn't paid, or nothing during a suspension or after the contract has ended.
- `lines` lists every installment, with a status and a date that are true of it. It shares out what
  was paid before any cancellation, up to the price, filling the installments in the order in which
  they fall due. What's unpaid of those that are due today or overdue is the amount due. The order of
  installments that tie is only tested.

**Payments, resales and refunds**
- A payment is accepted exactly when its receipt is new, its interest isn't more than its amount and
  the total doesn't overflow, even before the signing or after an ending. Which spellings count as the
  same receipt, or the same buyer, is only tested.
- After `Sale.replay`, the payments listed are just those in the history up to that day, with their
  dates, receipts and amounts, whatever resales came between them. No receipt is listed twice, and the
  amount paid is their sum, less those that were returned.
- On cancellation, actual or projected, the refund and the retained amount add up to that amount. A
  developer who cancels retains just [its claim](#interest), up to what was paid before the ending.
  Without interest, that's the forfeit. A buyer gets everything back.
- Only a payment or a return changes the payment history. A payment adds itself to the end, in the
  buyer's name, and a return marks its payment and joins the end of the returns. No payment drops out.
- A return is accepted exactly when its payment is recorded and isn't returned yet, so none is returned
  twice. No ending stands in its way.
- A replay lists every return up to its day, with its date, and none that isn't in the history.
- A return takes the whole payment out of what's paid, what's paid since an ending and the interest
  paid. It changes no due date, charge, credit, waiver or resale, and brings back no notice.
- Only a resale changes the buyer. It adds its day, seller and buyer to the end of the list of resales,
  and changes nothing else. That list is one chain from the buyer who signed to the present one.
  A replay lists every resale up to its day, and none that isn't in the history.

**Interest**
- Each running day charges the buyer on what's unpaid of the installments due before it. Each day of
  late building credits the buyer on what's paid of the price. No action charges or credits anything,
  and nor does a day up to the signing or after an ending.
- One `advance_to` across many days gives the same interest as those days one by one. Only the two
  totals are rounded, down to a cent.
- A buyer is never charged for a suspended day, or on more than what's overdue and unpaid.
- Whatever interest is owed, a buyer is on time exactly when no installment is overdue and no notice
  stands, until the contract ends.
- Until an ending, just the part that a payment names and whatever of it would go beyond the price go
  to interest, as far as any is owed. So none goes beyond the price and leaves interest owed. After an
  ending, nothing goes to interest.
- A waiver clears just what's owed, and changes nothing else. No more is ever paid and waived than was
  charged.
- The compensation for each ending, actual or projected, is as in the table above.

**Delays and suspensions**
- The promised dates start as the terms give them. Only an agreed delay moves any: that of its
  milestone and those of the later ones, each by just its days.
- A delay is accepted exactly when the contract is signed, hasn't ended and has that milestone, and no
  delay with the same date, milestone and days was accepted before. A replay never counts one twice.
- As a contract moves on, each day that passes is suspended exactly when it's after the signing and
  some uncertified work is more than `suspend_after_days` late. Once a day has come, nothing changes
  whether it was suspended.
- On a suspended day nothing is due, and the developer's notice of default or cancellation is refused.

**Defaults**
- A notice to the developer covers just the work that's past its grace period that day. Nothing is
  added to it later, and work leaves it only when it's certified or back within its grace period.
- Until the contract ends, the arrears are exactly what's unpaid of the installments that are at least
  one running day late.
- A notice to the buyer asks for just what's unpaid of the installments that are past their grace
  period. Neither its day nor that amount changes before an ending, whatever is returned. It lapses
  exactly when that much has been paid since it was given.

**Open actions**

Each of these is accepted, and its `…_refusal` is none, exactly when the contract is signed, hasn't
ended, and:
- for a resale, enough is paid, nothing is overdue and no interest is owed. It also has to be to
  someone else.
- for a handover, every milestone is certified, the price is paid and no interest is owed.
- for a waiver, interest is owed.
- for a notice of default, the other side is past its grace period and isn't under notice.
- for a cancellation, the other side is under notice and its time to cure is over.

The developer's notice and cancellation also need a running day, and the developer not to be in default.

**Endings**
- A developer never cancels unless it gave notice more than `cure_days` running days before, nor a
  buyer unless they gave notice more than `cure_days` calendar days before. Some of the money or work
  that the notice was about is then still outstanding. The day that a buyer is told to cure by is the
  last of their `cure_days` running days.
- A unit is handed over only when all its milestones are certified and its price is paid at that moment.
- What's overpaid or still owed after a handover is [as above](#returned-payments). Once that and the
  compensation are settled, the buyer has paid just the price and the charges, less what was credited
  and waived. No more is ever still owed than the bank has returned.
- Without a handover, nothing is still owed, and what's overpaid is just what went beyond the price.
- After a replay, any notice of default, cancellation or handover is in the history, with that date.
  No certificate, payment notice, delay, cancellation or handover up to its day is lost.
- A contract that has ended has no arrears, no installment that's due or coming, and no side behind.
- A refused action changes nothing.
- A contract that has ended refuses every action but a payment or a return. Those change the payment
  history, `paid_since_end` and any refund, but not how or when the contract ended. What the developer
  retains never rises, and falls only to what's left of the payments from before the cancellation.
  The compensation stays, except that returned interest comes off it after a handover.

The proofs begin at a `Sale`, and stop at a `Contract` and its schedule. They don't cover the JSON that
comes before, or the report that comes after.

## What's only tested
A separate day-by-day model checks the following, as do examples. It's compared with `Contract` on
1,500 random histories, and with `Sale.replay` on 500 shuffled ones, on each of 80 days. That's done with
and without interest, and with and without returns. About half of the histories begin before the signing.

- That a fair certificate or payment notice is accepted.
- The days late, the day that the developer is told to cure by, and whether a side that isn't under
  notice is shown as on time, in grace or in default.
- That a replay carries out each event once, in its turn. The sorting is proved, but not that a replay
  loses no notice of default or waiver, or puts each payment or return on the right side of a notice, a
  resale or an ending.
- The interest over a whole history. What each step adds is proved, but not a replay's total, nor what
  `Contract.new` charges for the days from the signing to a later start.
- That a replay accepts every history that could have happened, and otherwise stops and says which
  event couldn't have.
- That a new buyer never inherits a notice of default.

The row "Left out" is tested on random later events, before an ending and after each kind. Matching
receipts, returns and buyers is tested on 5,000 pairs of names with random spellings.

Only examples check these.

- Which terms are refused, though it's proved that accepted ones have distinct milestones, and
  installments that add up to the price.
- That the limit on the price leaves room for all its interest.
- The reason that's given for a refusal, reading JSON, and the printed report.
- That another project can add the library, and run the example above.
- Size: a sale with 1,000 milestones, as many suspensions and 105,000 events takes a few seconds,
  with or without interest. If every milestone brings a suspension and a resale, twice as many take
  eight times as long. Interest on 100,000 installments through the year 9999 takes under a second,
  and 200,000 payments with as many returns take about two.

Overflow in the arithmetic, a call of `advance_to` with a day before `today()`, and a name or an amount
that doesn't fit its type are checked at run time, and panic. So check what people type with `Name.of` or
`PositiveMoney.of`, as the example does. Reading JSON checks it for you. The limit on the
price leaves no room for interest after 9999-12-31, so a caller who goes further may overflow it.
