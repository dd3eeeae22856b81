# Reviews

## 2027-01-09, a second look (35fef51)
**One small bug**, which needs a Turkish letter in a receipt or a name. All inputs below start from
examples/12b.json. "With interest" means 12% for the buyer and 3% for the developer.

### Bug: a Turkish receipt that's entered again in capitals is counted twice
- **Input.** Add these to the history, and report on 2027-01-08.

      {"on": "2027-01-05", "action": {"payment": {"receipt": "Yapı-7", "amount": 35000}}},
      {"on": "2027-01-05", "action": {"payment": {"receipt": "YAPI-7", "amount": 35000}}}

- **Right answer.** Exit 1, with "a payment with that receipt is already recorded", as for "Yapi-7" and
  "YAPI-7". NOTES.md says that receipts, and buyers' names, are the same if they differ only in case,
  and "YAPI-7" is just "Yapı-7" in capitals. Entered once, it leaves 29,999.50 due, under notice.
- **What it did.** Exit 0, "Paid 225,000.50", "Due now 0.00" and "Buyer is on time". The notice has
  lapsed on 35,000 that never came. The same happens with "fiş-7" and "FİŞ-7".
- **Also seen.** With only the first payment, the return of "YAPI-7" is refused with "no payment has
  that receipt". And if the buyer who signed is "Ayşe Işık", the resale of 2026-06-02 to "AYŞE IŞIK" is
  accepted, though a resale to the current buyer should be refused.

### What was tried
- The 40 given cases, from examples.jsonl and the last three tickets. All match.
- The builds from before returns and before interest, against today's, on 21,465 and 9,540 random
  inputs that they can read. Reports and refusals are identical, and 300,000 payments are as fast.
- 4,000 reports from 1,000 random histories, checked against each other and not against a model. None
  changes if the days are shuffled, later events are dropped, or all dates move by thousands of years.
  No amount changes if the resales are dropped, or a payment is made and returned at once.
- Doing what those reports say. Each of 19,818 rows on a resale, handover, notice of default or
  cancellation was accepted, or refused for the reason shown. 666 cancellations settled as projected,
  and paying "Due now" put the buyer on time in all 898 cases.
- Receipts in German, Greek and Turkish, or with 400,000 accents. Files with a BOM, CRLF, UTF-16,
  Latin-1, two actions in an event, or one sale inside another. Odd options, and a full or closed output.
- The library from another project: a `Sale` saved as JSON and read back, a copy of a `Contract` as a
  trial, and `Contract.new` on each of 800 days against stepping there.

### More gaps for the owner to decide
Each was seen, and follows from README.md or NOTES.md. The eight in the review below still stand.

1. **A mistyped year hides a payment, and opens a cancellation.** Add 64,999.50, which cures the notice,
   dated 2072-01-08 for 2027-01-08. The report on 2027-02-04 says "cancellation by the developer: yes",
   with no hint that an event was left out. Should it say how many are dated later?
2. **A new buyer can be in default at once for the seller's bad check.** Keep the history through the
   resale of 2026-06-02, and return Ana's R-188 on 06-03. Ben, one day in, is "51 days late, in default".
   The developer can give notice that day, cancel on 07-04 and retain 40,000. If Ana replaces the check,
   it's listed as Ben's payment. Should he get a grace period?
3. **Paying all that a notice asks may not cure it.** With interest, pay 64,999.50 on 2027-01-08, naming
   the 55.89 of interest that's owed. That leaves 55.89 due, and on 02-04 the developer can cancel and
   retain 40,122.14. The same money with no part named cures the notice. The ticket on interest does say
   so, but NOTES.md says that a notice is cured by paying "as much as was unpaid".
4. **One closing check for the price and the interest can bar the handover.** With interest, add
   84,999.50 on 2027-01-08, the last certificate on 06-01, and 160,055.89 on 06-02 with no part named.
   The report says both "Overpaid 55.89" and "owed by the buyer 55.89", and refuses the handover. Staff
   have to edit the payment or waive the interest, or the buyer pays it twice.
5. **Interest that bounces after a handover, and is replaced, is shown as overpaid.** As in 4, but pay
   160,000 and the 55.89 of interest separately, and hand over. Return the 55.89 on 06-05, and pay it
   again on 06-06. The report says "Overpaid 55.89", though the buyer paid just what was owed.
6. **A look-alike character makes a new receipt.** "R-7" with an en dash or a non-breaking hyphen, or
   "R 7" with a no-break space or two spaces, is counted beside the plain one. Pasted text often has
   these. README.md warns only of invisible characters.
7. **A delay on finished work is accepted, and moves the rest.** Add a delay of 90 days to the
   foundation on 2026-11-26, eight months after its certificate, as by picking the wrong milestone.
   Completion moves from 2027-07-01 to 09-29, with no warning. Should that be refused?

## 2027-01-09, after returned payments (5bbbc11)
**No bug found.** The gaps below are for the owner, and the first two can cost real money.

### What was tried
- A new day-by-day model, written for this review, against the built command. It ran 6,000 random
  histories, with periods down to 0 days, tied dates, suspensions, interest, and returns under a
  notice and after an ending. All 38,403 reports matched, leaving aside the wording of refusals, and
  12,000 impossible events were each refused by number.
- Odd amounts and dates; repeated, misspelled and null fields; control characters and other scripts in
  names; and a file that's empty, cut short, doubled, linked or the program's own report.
- A price of 9,000,000,000,000 at 100% from the year 0 through 9999, and 200,000 payments with as many
  returns, mixed with notices, resales or an ending. Each took under a second.
- The library from another project: returns after an ending, and 5,000 steps of a day against one.

### Gaps for the owner to decide
Each was seen, and follows from what README.md or NOTES.md says. All use the terms of
examples/12b.json. "With interest" means 12% for the buyer and 3% for the developer.

1. **A check that bounces after a cancellation can't always be recorded, and is then shown as a
   refund.** This is the first open question in NOTES.md. The history: 30,000 paid on 2026-01-15,
   the foundation certified on 03-28, its payment notice on 03-30, the developer's notice of default on
   04-24, a check for 50,000 on 05-22, the developer's cancellation on 05-25, and the check returned on
   05-28. The return is refused, with exit 1 and no report. With it left out, the report says "Paid
   80,000.00" and "Refund 40,000.00", though only 30,000 ever arrived. The ticket says that a return
   may follow an ending and counts for nothing in a refund. Should the amount retained fall to 30,000,
   or should the buyer owe 10,000?
2. **Nor can a closing check that bounces after the handover, even once it's replaced.** Add to the
   example's history 84,999.50 on 2027-01-08, the last certificate on 06-01, a check for 160,000 and the
   handover on 06-02, a replacement of 160,000 on 06-06, and the first check's return on 06-07. The
   return is refused. With it left out, the report says "Paid 560,000.00" and "Overpaid 160,000.00",
   though just the price was paid. With no replacement it shows the price as paid, 160,000 short.
   Should the handover stand with a debt, and should a replacement count?
3. **Interest that bounces after a handover is never asked for.** As in 2, with interest and no
   replacement, but pay the 55.89 of interest by its own check before the handover, and return only
   that. The return is accepted, and no row says that 55.89 is owed.
4. **A bad check earns credit.** With interest, pay 400,000 on 2026-04-01 and return it on 05-01. The
   buyer gives notice on 09-29 and cancels on 11-29. The report says "Paid 0.00" and "Compensation
   986.30". The ticket does say that what was credited stays.
5. **A bad check defeats a notice.** Add to the example's history 64,999.50 on 2027-02-03, the last day
   to cure, and return it on 02-05. The developer needs a new notice and 30 more days, and the buyer can
   do the same again. The ticket does say that a lapsed notice stays lapsed.
6. **The report doesn't say how much cures a notice.** Add to the example's history the return of R-342
   on 2027-01-05. On 01-08 it says "Due now 100,000.00" and "under notice to cure by 2027-02-03", but
   64,999.50 cures it, a figure that's nowhere in the report. See the second open question in NOTES.md.
7. **An invisible character makes a new receipt.** Enter the example's R-342 again with U+200E or U+200B
   after it, as pasted text may have. "Paid" rises to 190,001.00, and with U+200E the report has two
   rows that are exactly alike.
8. **In the library, a return can be dated before its payment.** After a cancellation, advance to
   2027-02-24 and record a payment, then advance to 02-09 and return it. It's accepted, though the
   command refuses a history with those dates.
