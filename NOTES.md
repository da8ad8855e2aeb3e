# Notes

## Open questions about the spec
The spec doesn't settle these. Each is followed by what the program does until the owner says otherwise.

- **Which price formula?** Price points are the price's weight × the lowest eligible price ÷ the bid's price.
- **How are several evaluators' marks combined?** By their plain average. Every evaluator that the rules name has to mark every criterion.
- **Is a bid that arrives exactly at the deadline late?** No.
- **What if an otherwise eligible bid has no price, or one of zero or less?** The formula can't score it, and no published rule rejects it. So the officer is told, and no winner is named until the price is corrected or the bid is disqualified.
- **What if a bid doesn't state a fact that a condition asks about?** It's rejected, as it is for a missing document.
- **May a supplier have two bids?** Only one of them may be eligible. With two, no winner is named. A rejected bid doesn't count, so a late second bid can't harm the first.

## Rules that must always hold
1. A bid is rejected only for breaking a published rule or on grounds that the officer recorded, and every reason is given. A bid that breaks a rule is never ranked.
2. A rejected bid has no effect on anyone else. However cheap it was, the scores, the places and the winner are what they'd be had it never been submitted.
3. Each score is exactly what the published weights and formula give.
4. Rounding never decides anything. A higher exact total always takes a better place.
5. A true tie is reported as a tie, unless a published tie-break separates the bids.
6. If an eligible bid lacks a mark, the officer is told which, and no winner is named.
