# Notes

## Rules that must always hold
1. A bid is rejected only for breaking a published rule or on grounds that the officer recorded, and a bid that breaks a rule is never ranked. Its entry gives every reason, and mentions every condition that it isn't known to meet.
2. A rejected bid has no effect on anyone else, even if it only fell short of a minimum. However cheap it was, the scores, the places and the winner are what they'd be had it never been submitted, and its price is in no average.
3. Each score is exactly what the published weights and formula give.
4. Rounding never decides anything. A higher exact total always takes a better place, and a true tie is reported as a tie unless a published tie-break separates the bids.
5. No winner is named while an eligible bid lacks a mark or has a low price that isn't explained. The officer is told which mark or price it is.
6. A bid falls short exactly when its marks are all in order and an exact value is below a published minimum.
7. The quality stage's report and exit code are the same whatever prices the bids give. So it never rejects a bid for its price.
8. A low price never rejects a bid. Once it's explained, the scores and places are what they'd be without `low_price_percent`.
9. A name matches itself in capitals, in small letters and in each of the forms that README.md lists under "Names". That's why U+0345, the iota below a letter, counts as an iota and not as an accent: `ᾳ` matches `ΑΙ` and `αι`, but not `α`.
10. No supplier is ranked twice under spellings that match.

## Other rules that a user would notice

### Reading the files
- A broken layout refuses the file in both stages, even in a bid that would be rejected. That's an unknown field, a repeated JSON key (even `price`), facts that aren't an object, or a bidder, time, documents or grounds that can't be read. So is a `price_explained` that isn't true or false, even `null`, whatever the rules say. But the quality stage ignores whatever a single `price` field holds, so long as the file is still JSON.
- A price, a fact or marks that can't be read refuse the file if their bid is eligible. So does a name that's given in two spellings, such as "Ana" and "ANA", which are one name only if the rules have it. None of these is a reason to reject a bid. If it's rejected on other grounds, they're listed below its reasons.
- A number may be in quotes. It may not have an exponent or thousands separators.
- A price or a mark of `null` is a missing one.
- A time's digits past the nanosecond are dropped, and a leap second is read as the second after it.
- A tie-break has to spell its criterion exactly.

### Judging the bids
- A bid that doesn't state a fact that a condition asks about is rejected, as it is for a missing document. So a misspelled name rejects a bid too, and another may win.
- The options of a `one_of` may match each other. They're compared by their spelling and not their value, so the answer 2.0 doesn't meet "2".
- A bid's marks are in order unless one is missing, off its scale, not asked for, unreadable or given twice. Nothing wrong with its price or its facts keeps it from falling short.
- Any eligible bid's unexplained low price withholds the result, even if that bid wouldn't win.

### The report
- While an eligible bid is incomplete, no eligible bid's points are shown, since a partial ranking could sway the evaluator who has yet to mark. Rejections are still listed, with their shortfalls and working.
- Each low price gets a line, in the file's order. Its average has two places, with halves rounded up, even if the price then doesn't look low.
- Totals are shown to two places, with halves rounded up, or to as many as it takes for different totals to look different. Past 20 places, up to about a tenth more than that may be shown. Rounded points may not add up to the rounded total.
- Shortfalls are listed after a bid's other reasons, criteria first, in the rules' order. Each figure has two places, or the fewest beyond that at which it looks below its minimum. The bid's entry ends with its working, always to two places.
- A bid may list documents and facts that the rules don't name. If it's rejected, the report shows them, in case one is a misspelling.
- A rejected bid gets a line for each fact of the wrong kind, in the rules' order, after its other "It also" lines and before any working. A fact that's unreadable or given twice only gets the line that says so.
- Where the report gives a number commas, it drops its leading zeros, so `"00.50"` is `0.50`.
- Times are shown in the deadline's offset from UTC.
- The direction marks U+200E, U+200F and U+061C are left out of the report. Any other control character is shown as U+FFFD.
