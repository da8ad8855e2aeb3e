# Reviews

## 2027-01-06, at a394be6
One bug was found. Every case below starts from the files in example/, where Brightway Ltd wins.

### Bugs
**1. A Turkish name in another case isn't matched, so a valid bid is rejected and another wins.**

    sed 's/Tax certificate/Vergi levhası/' example/rules.json > tmp/rules.json
    sed '6s/Tax certificate/VERGİ LEVHASI/; s/Tax certificate/Vergi levhası/' example/bids.json > tmp/bids.json
    tmp/main tmp/rules.json tmp/bids.json

- **Right answer:** `WINNER: Brightway Ltd`. It lists the required document, in capitals, and NOTES.md says that documents and bidders are matched "without regard to case". `TAX CERTIFICATE` does match `Tax certificate`.
- **What it did:** `WINNER: Nordic Facility`, with exit code 0. Brightway is rejected with `Missing document: Vergi levhası`, and `--quality` leaves it out too.
- The same happens with `VERGI LEVHASI`, with `imza sirküleri` for `İmza sirküleri`, and with Greek capitals, which are written without accents: `ΥΠΕΥΘΥΝΗ ΔΗΛΩΣΗ` for `Υπεύθυνη δήλωση`.
- It also lets a supplier bid twice. Rename the two eligible bidders `Yıldız Temizlik` and `YILDIZ TEMİZLİK`. No winner should be named, but both are ranked and the first wins.

### For the owner to decide
README.md or NOTES.md allows each of these, but each could hurt a user.

1. **Should a misspelling be able to change the winner?** Type Brightway's document as `Tax certficate`, or its fact as `Debared`, and Nordic wins with exit code 0. The only hint is far down, under REJECTED BIDS. A difference that's hard to see does it too: a curly apostrophe in `Bidder’s declaration`, or a non-breaking hyphen in `Non-collusion form`. So does the answer `2.0` to `{"one_of": ["2"]}`.
2. **Should the only eligible bid's price go unquestioned?** With `"low_price_percent": 25`, Nordic at 980.00 and Brightway disqualified, Nordic wins without remark. That follows from the open question in NOTES.md. I agree with its reading, since the spec says that a rejected bid affects nobody.
3. **Should near-identical bidders count as one supplier?** `Acme Ltd` and `Acme Ltd.` are both ranked, and so are `O'Neil` and `O’Neil`.
4. **Should a price that's low by a hair look low?** Against one rival at 100.004, the line says that `75.00 EUR is more than 25% below the other bids' average of 100.00 EUR`. The ticket asks for two places, but a supplier could dispute it.
5. **Should a rejected bid be able to stop the run?** Give the late bid the price `{"a": 1, "a": 2}`, and a full run exits with 2. The message, `has a duplicate key in an object`, names no bid or line.

### What else was tried
- 6,000 random tenders, in both stages, against a separate model in Python's exact fractions. They had many ties, and values on and just beside the deadline, the price limit, the minimums and the low price line. The exit codes, rejected bids, shortfalls, low price lines, places, totals and working all agreed.
- Prices, marks, facts, conditions and times of the wrong kind or in odd forms, and repeated keys. No price that's valid JSON changed the quality stage's report or exit code.
- Names with line breaks, escapes and direction overrides. None forged a line.
- Files that were empty, cut short, doubled, nested, swapped, linked, piped or in another encoding, and an output that was full or closed.
- Size: 10,000 bids with 25 marks each took 1.4 s. 50 bids with 10,000 marks each, all to 15 places, took 16 s.

A small thing: a price or a mark of `true` is refused with "must be a string", though it's a number that's wanted.

## 2027-01-06, again, at 3bdc363
No new bug was found. The code is the same as in the review above, and its bug with Turkish names is still there. Every case below starts from the files in example/.

### For the owner to decide
None of these clearly breaks a written rule, but each could hurt a user.

1. **Should a supplier that's disqualified in one bid win with another?** Rename Cheap & Cheerful to `Brightway Ltd`, and give that bid `"disqualified": ["collusion"]`. The report says `WINNER: Brightway Ltd`, with exit code 0, and further down that Brightway Ltd is disqualified for collusion. It also wins if its other bid says `"Debarred": true`. The spec says that a rejected bid has no effect on anyone *else*, which leaves this open.
2. **Should a price such as `98.000` be questioned?** That's how ninety-eight thousand is written in much of Europe, and it's read as 98. Type Nordic's price that way, and it wins with exit code 0, while Brightway falls from 88.93 to 51.45. `low_price_percent` catches that, but not if every price is typed so: then Brightway at `124.500` passes the `max_price` of 120000 and is ranked. `"98,000"` is refused.
3. **Should a rejection mention a fact of the wrong kind?** Give Cheap & Cheerful the facts `{"Insurance cover": "250,000", "Debarred": "true"}`. Its entry then lists only its lateness and its missing document, with no word on either fact, so a letter written from it would lack two reasons. A fact that can't be read at all, such as `null`, does get a line.
4. **Should other forms of the same letter match?** This adds to question 1 above. Nordic wins, with exit code 0, if the rules require `ISO 9001` and Brightway lists it in full-width letters, as `ＩＳＯ　９００１`. So it does with Romanian `ţ` for `ț`, Arabic `ي` for Persian `ی`, Russian `СЧЕТ` for `Счёт`, and `DECLARATION` for `Déclaration`.

### What else was tried
- 3,000 random tenders with documents, conditions and tie-breaks, against a separate model. The reasons for rejection, the times shown, the missing marks and the lines under EXACTLY EQUAL TOTALS all agreed. Changing the names' case, spaces and encoding changed nothing in the report, and shuffling the bids changed no place. Running the two stages as README.md says gave the same result as one full run.
- The 16 given cases, which all pass.
- Rules that might be half read: two bounds in one condition, two tie-breaks in one entry, a third end to a range, and a repeated or misspelled minimum. All are refused.
- A repeated key inside a sealed price, together with each other kind of broken layout. None slipped through the quality stage.
- Mistyped options, a byte-order mark, and Windows line ends.
- Other shapes of large input: 5,000 evaluators, 1,000 criteria, 300 documents, 10,000 tied bids, and totals that differ only after 10,000 places. Each took under 2 s.

### Small things
- A name with an invisible direction mark, as is common in pasted Hebrew or Arabic, shows U+FFFD in the `WINNER` line and the working, but not in the ranking.
- Three eligible bids from one supplier give the same line, `has more than one eligible bid`, twice.
- `{"at_least": 3, "at_most": 9}` is refused with `at_least": isn't valid`, and no hint to use `between`.
