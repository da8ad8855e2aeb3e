# Notes

## Open questions about the spec
The spec doesn't settle these. Each is followed by what the program does until the owner says otherwise.

- **Which price formula?** Price points are the price's weight × the lowest eligible price ÷ the bid's price.
- **How are several evaluators' marks combined?** By their plain average. Every evaluator that the rules name has to mark every criterion.
- **Is a bid that arrives exactly at the deadline late?** No.
- **What if an otherwise eligible bid has no price, or one of zero or less?** The formula can't score it, and no published rule rejects it. So the officer is told, and no winner is named until the price is corrected or the bid is disqualified.
- **What if a bid doesn't state a fact that a condition asks about?** It's rejected, as it is for a missing document. So a misspelled name rejects a bid too, and another may be named the winner. The report shows the name that wasn't matched.
- **Does the answer 2.0 meet a `one_of` that lists "2"?** No. Options are codes, such as "1.10" or "01234", and are compared by their spelling and not their value.
- **Can a time be finer than a nanosecond?** Further digits are dropped, so a bid that's less than a nanosecond late is on time. A leap second is read as the second after it.
- **May a supplier have two bids?** Only one of them may be eligible. With two, no winner is named. A rejected bid doesn't count, so a late second bid can't harm the first.
- **Should a bid that would be rejected stop the run if its entry's layout is broken?** It does, if the entry has an unknown field, repeats a JSON key, has facts that aren't an object, or has a bidder, time, documents or grounds that can't be read. Most of these could hide whether or why it's rejected, so the file is refused until the entry is corrected.

## Rules that must always hold
1. A bid is rejected only for breaking a published rule or on grounds that the officer recorded, and every reason is given. A bid that breaks a rule is never ranked.
2. A rejected bid has no effect on anyone else. However cheap it was, the scores, the places and the winner are what they'd be had it never been submitted.
3. Each score is exactly what the published weights and formula give.
4. Rounding never decides anything. A higher exact total always takes a better place.
5. A true tie is reported as a tie, unless a published tie-break separates the bids.
6. If an eligible bid lacks a mark, the officer is told which, and no winner is named.

## Other rules that a user would notice
- While an eligible bid is incomplete, no scores are shown at all, since a partial ranking could sway the evaluator who has yet to mark. Rejections are still listed.
- A mark of `null` is a missing mark.
- These in an eligible bid also withhold the result: a mark below 0 or above its maximum, a mark for a criterion or from an evaluator that the rules don't name, and a fact of the wrong kind, such as "five" for a number. In a rejected bid, they're ignored.
- In an eligible bid, a price, a fact or marks that can't be read refuse the file with exit code 2. So does a name that's given in two spellings, such as "Ana" and "ANA", which are one name only if the rules have it. None of these is a reason to reject a bid. In a bid that's rejected on other grounds, they're listed below its reasons, and hold nothing up. Leave out a price that isn't known.
- A bid's documents, facts, text answers, criteria and evaluators are matched to the rules without regard to case, outer spaces, the kind or number of spaces between words, or invisible characters such as a soft hyphen. Bidders are compared in the same way. A tie-break has to spell its criterion exactly.
- A bid may list documents and facts that the rules don't name. If it's rejected, the report shows them, in case one is a misspelling.
- A number may be in quotes. It may not have an exponent or thousands separators.
- Totals are shown to two places, with halves rounded up, or to as many as it takes for different totals to look different. Past 20 places, up to about a tenth more than that may be shown. Rounded points may not add up to the rounded total.
- Bids that share a place are listed in the order of the file, and the next place is skipped. A tie below first place doesn't stop a winner from being named.
- Times are shown in the deadline's offset from UTC.
- A control character in a name is shown as U+FFFD.
