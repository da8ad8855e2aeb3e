# Notes

## Open questions about the spec
- **Should the Greek iota below a letter (U+0345) be ignored?** It isn't, though it's in the range of the accents. The capitals of `ᾳ` are `ΑΙ`, so rule 12 needs it to count as an iota. So `ᾳ` matches `ΑΙ` and `αι`, but not `α`.

## Rules that must always hold
1. A bid is rejected only for breaking a published rule or on grounds that the officer recorded, and every reason is given. A bid that breaks a rule is never ranked.
2. A rejected bid has no effect on anyone else. However cheap it was, the scores, the places and the winner are what they'd be had it never been submitted.
3. Each score is exactly what the published weights and formula give.
4. Rounding never decides anything. A higher exact total always takes a better place.
5. A true tie is reported as a tie, unless a published tie-break separates the bids.
6. If an eligible bid lacks a mark, the officer is told which, and no winner is named.
7. The quality stage's report and exit code are the same whatever prices the bids give. So it never rejects a bid for its price.
8. A bid that falls short is never ranked, and the others' scores and places are as if it had never been submitted.
9. A bid falls short exactly when its marks are all in order and an exact value is below a published minimum.
10. No winner is named while an eligible bid's low price is unexplained.
11. A low price never rejects a bid. Once it's explained, the scores and places are what they'd be without `low_price_percent`.
12. A name matches itself in capitals, in small letters and in each of the forms that README.md lists under "Names". Names that match today go on matching.
13. No supplier is ranked twice under spellings that match.
14. A rejected bid's entry mentions every condition that the bid isn't known to meet.
15. A rejected bid's price isn't in the other bids' average, so the only eligible bid is never low.

## Other rules that a user would notice
- Every evaluator that the rules name has to mark every criterion, and their marks are combined by their plain average.
- A bid that arrives exactly at the deadline is on time. Digits past the nanosecond are dropped, and a leap second is read as the second after it.
- In a full run, an otherwise eligible bid with no price, or one of zero or less, withholds the result until the price is corrected or the bid is disqualified.
- A bid that doesn't state a fact that a condition asks about is rejected, as it is for a missing document. So a misspelled name rejects a bid too, and another may win.
- The options of a `one_of` are compared by their spelling and not their value, so the answer 2.0 doesn't meet "2".
- Only one of a supplier's bids may be eligible. With two, no winner is named, and the quality stage isn't ready. A rejected bid doesn't count. The supplier gets one line, under the name in its second eligible bid.
- A broken layout refuses the file, even in a bid that would be rejected: an unknown field, a repeated JSON key, facts that aren't an object, or a bidder, time, documents or grounds that can't be read.
- An entry with the field `price` twice is a broken layout in both stages. The quality stage ignores whatever a single `price` field holds, so long as the file is still JSON.
- A `price_explained` that isn't true or false, even `null`, is a broken layout in both stages, whether or not the rules have `low_price_percent`.
- Any eligible bid's unexplained low price withholds the result, even if that bid wouldn't win. Low prices are only looked for once nothing else withholds it, and each gets a line, in the file's order.
- The average in that line has two places, with halves rounded up, even if the price then doesn't look low.
- A bid's marks are in order unless one is missing, off its scale, not asked for, unreadable or given twice. Nothing wrong with its price or its facts keeps it from falling short.
- Shortfalls are listed after a bid's other reasons, criteria first, in the rules' order. Each figure has two places, or the fewest beyond that at which it looks below its minimum. The bid's entry ends with its working, always to two places.
- The quality stage makes every check that isn't about a price. A bid that qualifies may still be rejected for its price in the full run.
- While an eligible bid is incomplete, no eligible bid's points are shown, since a partial ranking could sway the evaluator who has yet to mark. Rejections are still listed, with their shortfalls and working.
- A mark of `null` is a missing mark.
- These in an eligible bid also withhold the result: a mark below 0 or above its maximum, a mark for a criterion or from an evaluator that the rules don't name, and a fact of the wrong kind, such as "five" for a number. In a bid that's rejected on other grounds, they hold nothing up.
- A rejected bid gets a line for each fact of the wrong kind, in the rules' order, after its other "It also" lines and before any working. Such a fact rejects no bid. One that's unreadable or given twice only gets the line that says so.
- In an eligible bid, a price, a fact or marks that can't be read refuse the file with exit code 2. So does a name that's given in two spellings, such as "Ana" and "ANA", which are one name only if the rules have it. None of these is a reason to reject a bid. In a bid that's rejected on other grounds, they're listed below its reasons, and hold nothing up. Leave out a price that isn't known.
- A bid's documents, facts, text answers, criteria and evaluators are matched to the rules as README.md says under "Names". A tie-break has to spell its criterion exactly. The options of a `one_of` may match each other.
- A bid may list documents and facts that the rules don't name. If it's rejected, the report shows them, in case one is a misspelling.
- A number may be in quotes. It may not have an exponent or thousands separators. Where the report gives one commas, it drops its leading zeros, so `"00.50"` is `0.50`.
- Totals are shown to two places, with halves rounded up, or to as many as it takes for different totals to look different. Past 20 places, up to about a tenth more than that may be shown. Rounded points may not add up to the rounded total.
- Bids that share a place are listed in the order of the file, and the next place is skipped. A tie below first place doesn't stop a winner from being named.
- Times are shown in the deadline's offset from UTC.
- The direction marks U+200E, U+200F and U+061C are left out of the report. Any other control character is shown as U+FFFD.
