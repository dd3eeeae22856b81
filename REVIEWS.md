# Reviews

## 2027-01-09, after returned payments (5bbbc11)
**No bug found.** The gaps below are for the owner, and the first two can cost real money.

### What was tried
- A new day-by-day model, written for this review, against the built command. It ran 6,000 random
  histories, with periods down to 0 days, tied dates, suspensions, interest, and returns under a
  notice and after an ending. All 38,403 reports matched, leaving aside the wording of refusals, and
  12,000 impossible events were each refused by number.
- Odd amounts and dates; repeated, misspelled and null fields; control characters and other scripts in
  names; and a file that's empty, cut short, doubled, linked or the program's own report.
- A price of 9,000,000,000,000 at 100% from the year 0 through 9999, and 200,000 payments with as many
  returns, mixed with notices, resales or an ending. Each took under a second.
- The library from another project: returns after an ending, and 5,000 steps of a day against one.

### Gaps for the owner to decide
Each was seen, and follows from what README.md or NOTES.md says. All use the terms of
examples/12b.json. "With interest" means 12% for the buyer and 3% for the developer.

1. **A check that bounces after a cancellation can't always be recorded, and is then shown as a
   refund.** This is the first open question in NOTES.md. The history: 30,000 paid on 2026-01-15,
   the foundation certified on 03-28, its payment notice on 03-30, the developer's notice of default on
   04-24, a check for 50,000 on 05-22, the developer's cancellation on 05-25, and the check returned on
   05-28. The return is refused, with exit 1 and no report. With it left out, the report says "Paid
   80,000.00" and "Refund 40,000.00", though only 30,000 ever arrived. The ticket says that a return
   may follow an ending and counts for nothing in a refund. Should the amount retained fall to 30,000,
   or should the buyer owe 10,000?
2. **Nor can a closing check that bounces after the handover, even once it's replaced.** Add to the
   example's history 84,999.50 on 2027-01-08, the last certificate on 06-01, a check for 160,000 and the
   handover on 06-02, a replacement of 160,000 on 06-06, and the first check's return on 06-07. The
   return is refused. With it left out, the report says "Paid 560,000.00" and "Overpaid 160,000.00",
   though just the price was paid. With no replacement it shows the price as paid, 160,000 short.
   Should the handover stand with a debt, and should a replacement count?
3. **Interest that bounces after a handover is never asked for.** As in 2, with interest and no
   replacement, but pay the 55.89 of interest by its own check before the handover, and return only
   that. The return is accepted, and no row says that 55.89 is owed.
4. **A bad check earns credit.** With interest, pay 400,000 on 2026-04-01 and return it on 05-01. The
   buyer gives notice on 09-29 and cancels on 11-29. The report says "Paid 0.00" and "Compensation
   986.30". The ticket does say that what was credited stays.
5. **A bad check defeats a notice.** Add to the example's history 64,999.50 on 2027-02-03, the last day
   to cure, and return it on 02-05. The developer needs a new notice and 30 more days, and the buyer can
   do the same again. The ticket does say that a lapsed notice stays lapsed.
6. **The report doesn't say how much cures a notice.** Add to the example's history the return of R-342
   on 2027-01-05. On 01-08 it says "Due now 100,000.00" and "under notice to cure by 2027-02-03", but
   64,999.50 cures it, a figure that's nowhere in the report. See the second open question in NOTES.md.
7. **An invisible character makes a new receipt.** Enter the example's R-342 again with U+200E or U+200B
   after it, as pasted text may have. "Paid" rises to 190,001.00, and with U+200E the report has two
   rows that are exactly alike.
8. **In the library, a return can be dated before its payment.** After a cancellation, advance to
   2027-02-24 and record a payment, then advance to 02-09 and return it. It's accepted, though the
   command refuses a history with those dates.
