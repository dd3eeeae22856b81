# Notes

## Open questions
SPEC.md is a brief, so these were decided here. The owner may want them otherwise.

- **Is there interest or compensation?** None, for late payment or for late building. A refund is
  never more than was paid, since the refund and the retained amount have to add up to that.
- **Who wins when both sides are in default?** The buyer. A developer in default can't cancel, while
  a buyer in default can still cancel for the developer's default, and gets everything back.
- **Does a suspension move the dated installments too?** Yes, every later one, by the suspension's
  length. Otherwise several would fall due together on the day that it ended.
- **Does an agreed delay work backward?** No. Days that were already suspended stay suspended, so
  agreeing to a delay never makes a buyer late for the past.
- **May a buyer simply withdraw?** No. The only ground for canceling is the other side's default.

## Rules that must always hold
1. I'm never asked for a milestone installment before the work is certified and I've had notice.
2. A resale carries over the payment history exactly.
3. On cancellation, the refund and the retained amount add up to what was paid.
4. While building is too far behind, I owe nothing, and the developer can't move against me.
5. Nobody cancels on me unless I was given notice, had my full time to cure, and didn't.
6. The keys are handed over only when all the work is certified and the whole price is paid.
7. An entry that's refused changes nothing, and a contract that has ended stays as it ended.
