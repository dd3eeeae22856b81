# Notes

## Open questions
None.

## Rules that must always hold
1. I'm never asked for a milestone installment before the work is certified and I've had notice.
2. A resale carries over the payment history exactly.
3. After a cancellation, the refund and the retained amount add up to all that was paid, whenever it
   was paid, interest included. A payment that was returned wasn't paid. The retained amount never
   rises.
4. While building is too far behind after the signing day, nothing is due or charged, and the
   developer can't move against me. Earlier arrears and interest stay owed.
5. Nobody cancels on me unless I was given notice, had my full time to cure, and didn't.
6. The keys are handed over only when all the work is certified and the whole price is paid at that
   moment.
7. An entry that's refused changes nothing, and a contract that has ended stays as it ended. It
   still takes payments and returns, but none changes how or when it ended.
8. The same agreed delay never moves a promised date twice.
9. I'm never charged interest for a suspended day, or on money that isn't overdue.
10. Unpaid interest alone never puts me in default.
11. "Paid" is all the payments, less those that were returned.
12. Any recorded payment can be returned, but only once, and it never drops out of the history.

## Other rules
- Interest and compensation arise only where the terms have `interest`. A late buyer is charged, a
  late developer credits the buyer, and the two are set against each other.
- Without `interest` in the terms none is ever owed, so all of a payment goes toward the price,
  whatever part it names, and a waiver is refused.
- Terms with interest are refused if it could outgrow what can be counted by the end of 9999.
- A payment's interest part is judged against what's owed at that moment, that day's interest
  included. Money that went to interest stays there, even if credit later outgrows the charges, and
  money that went toward the price never moves to interest, even if it's overpaid.
- An interest part above the amount is refused even after an ending, and ahead of a repeated receipt.
- A resale to the current buyer is refused for that reason, even if interest is owed.
- No payment after an ending changes the interest or the compensation.
- A return moves no other payment between interest and the price, and undoes no waiver.
- Interest that's returned after a handover comes off any compensation. Any more has to be made
  up with the price, but money that replaces it adds nothing to the interest paid.
- What's still owed after a handover isn't set against the compensation, so a report may show both.
- A return gives no new grace period, so it can put the buyer in default at once.
- When both sides are in default, the buyer prevails. A developer in default can't cancel, while a
  buyer in default can still cancel for the developer's default, and gets everything back.
- A suspension moves every later dated installment too, by the suspension's length.
- An agreed delay doesn't work backward. Days that were already suspended stay suspended.
- A buyer can't simply withdraw. The only ground for canceling is the other side's default.
- Lateness from before the signing counts. If a milestone's promised date is long past, the developer
  is shown in default even before the signing, and can be given notice on that day. A deposit dated
  that day is still due, since a suspension starts only on the next.
- All periods are in calendar days, with no allowance for weekends. A notice counts from its date.
- An installment is due on its due date, and late from the next day.
- Payments cover installments in the order in which they fall due, and may be partial or early. What's
  paid ahead moves to whichever installment comes to be next. Those that aren't triggered come last,
  and ties keep the contract's order.
- Paying more than the price is accepted, and reported as overpaid.
- The forfeit is rounded down to a cent. The share needed for a resale isn't rounded.
- A day is judged as it begins, so the day of the certificate or delay that ends a suspension is
  still suspended. The signing day never is.
- Nothing falls due on a suspended day. A payment notice may be given then, and its time starts after.
- A deadline that's still ahead assumes that no later day is suspended, so it moves daily during a
  suspension.
- A buyer who was late before a suspension is still that late after it, and can't resell meanwhile.
- Milestones may be certified in any order. The developer is as late as the oldest uncertified one.
- A notice of default covers only what was past its grace period that day. Anything later needs a new
  notice, which can be given once the first has lapsed.
- A notice lapses when all that it covered is paid, certified, or brought back within its grace period
  by an agreed delay. That's so even after the time to cure, until the other side cancels.
- A notice to the buyer is cured by paying, after it, as much as was unpaid when it was given. It
  makes no difference if that money is meant to replace a payment that was returned. Returned money
  from before the notice needs a new one.
- A resale to the current buyer is refused. After a resale, payments keep their payer's name, a notice
  to the developer still stands, and any refund goes to the new buyer.
- In a receipt or a buyer's name, a minus sign is a dash, and a tab or a line break is a space. Other
  control characters are ignored as invisible, and so are a soft hyphen and a zero-width space.
- A return is listed under its payment's receipt as that was typed. A report shows a control character
  as U+FFFD, and drops the invisible marks of text direction.
- A milestone has to be named exactly as in the terms.
- A handover needs the whole price, even if an installment is dated later.
- Only certificates, payments and returns may be dated before the signing.
- Every event after a cancellation or a handover is refused, except a payment or a return.
- Once a contract has ended, nothing is due or in arrears, and each side's standing is `ended`. After a
  cancellation, an installment that isn't paid in full is `canceled`, whatever is paid later. After a
  handover, one that a return leaves unpaid is `still_owed`, until later money covers it.
- A contract that has ended can be advanced to any day from its last one on, even an earlier one than
  before. Its payments and returns are listed in the order in which they were recorded.
- One refused event stops the replay, with no report. A payment notice before its certificate is one.
- A deadline past the calendar's end is shown as "a day after 9999-12-31".
