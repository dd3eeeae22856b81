# Notes

## Open questions
None.

## Rules that must always hold
1. I'm never asked for a milestone installment before the work is certified and I've had notice.
2. A resale carries over the payment history exactly.
3. After a cancellation, the refund and the retained amount add up to all that was paid, whenever it
   was paid, interest included. A payment that was returned wasn't paid. The retained amount never
   rises.
4. While building is too far behind after the signing day, nothing is due or charged, and the
   developer can't move against me. Earlier arrears and interest stay owed.
5. Nobody cancels on me unless I was given notice, had my full time to cure, and didn't.
6. The keys are handed over only when all the work is certified and the whole price is paid at that
   moment.
7. An entry that's refused changes nothing, and a contract that has ended stays as it ended. It
   still takes payments and returns, but none changes how or when it ended.
8. The same agreed delay never moves a promised date twice.
9. I'm never charged interest for a suspended day, or on money that isn't overdue.
10. Unpaid interest alone never puts me in default.
11. "Paid" is all the payments, less those that were returned.
12. Any recorded payment can be returned, but only once, and it never drops out of the history.

## Other rules
README.md gives the main ones. These are the finer points.

**Days and installments**
- All periods are in calendar days, and a notice counts from its date. An installment is due on its due
  date, and late from the next day. The developer is as late as the oldest uncertified milestone, and
  milestones may be certified in any order.
- Payments cover installments in the order in which they fall due, and may be partial or early. What's
  paid ahead moves to whichever installment comes to be next. Those that aren't triggered come last,
  and ties keep the contract's order.
- The forfeit is rounded down to a cent. The share needed for a resale isn't rounded.

**Suspensions**
- A day is judged as it begins, so the day of the certificate or delay that ends a suspension is still
  suspended, and a delay doesn't work backward. The signing day never is, so a deposit dated that day is
  due even if the developer is already in default and can be given notice.
- A suspension moves every later deadline of the buyer's by its length, dated installments included, so
  one that's ahead moves daily while it lasts. A payment notice may be given then, and its time starts
  after. A buyer who was late before it is still that late after it, and can't resell meanwhile.

**Notices of default**
- The only ground for canceling is the other side's default. When both sides are in default, the buyer
  can still cancel.
- A notice covers only what was past its grace period that day. It lapses when all of that is paid,
  certified or brought back within its grace period by a delay, even after the time to cure, until the
  other side cancels. Anything later needs a new notice, which can be given once the first has lapsed.
- A buyer cures by paying toward the price, after the notice, as much as it asked for, even if that
  money is meant to replace a returned payment. Returned money from before the notice needs a new one.
  A return gives no new grace period, so it can put the buyer in default at once.

**Interest and resales**
- What a payment can put toward interest includes that day's. Once it's divided, nothing moves it
  between interest and the price, whether later credit, an overpayment or another payment's return.
  A return undoes no waiver.
- Several late milestones earn credit once, and an agreed delay takes none back.
- After a resale, the interest goes on unchanged, payments keep their payer's name, a notice to the
  developer still stands, and any refund goes to the new buyer.

**After an ending**
- Nothing is due or in arrears, and each side's standing is `ended`. After a cancellation, an installment
  that isn't paid in full is `canceled`, whatever is paid later. After a handover, one that a return
  leaves unpaid is `still_owed`, until later money covers it.
- Interest that's returned after a handover comes off any compensation. Any more has to be made up with
  the price, but money that replaces it changes neither the interest paid nor the compensation. What's
  still owed isn't set against the compensation, so a report may show both.
- The contract can be advanced to any day from its last one on, even an earlier one than before. Its
  payments and returns are listed in the order in which they were recorded.

**Names and messages**
- A milestone has to be named exactly as in the terms. In a receipt or a buyer's name, a minus sign is a
  dash, and a tab or a line break is a space. Other control characters count as invisible, and so do a
  soft hyphen and a zero-width space.
- A return is listed under its payment's receipt as that was typed. A report shows a control character
  as U+FFFD, and drops the invisible marks of text direction. It shows a deadline past the calendar's end
  as "a day after 9999-12-31".
- Where two reasons apply, an interest part above the amount is given ahead of a repeated receipt, and a
  resale to the current buyer ahead of interest that's owed.
