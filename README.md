# Sealed Bid Evaluator

`sealed-bids` is a terminal command for a purchasing officer who has to rank the bids for a contract. It reads the rules that were published before bidding, and the bids with their prices and the evaluators' marks. It rejects the ineligible bids first, so that their prices can't affect anyone else, and scores the rest in exact arithmetic.

## Ranking the bids
From this folder, build the command, and give it a file of rules and a file of bids:

    stet build -o tmp/sealed-bids
    tmp/sealed-bids example/rules.json example/bids.json

The report begins like this:

    Cleaning of the bus depot, 2027

    WINNER: Brightway Ltd

    RANKING
      Place  Bidder                    Price  Total
      1      Brightway Ltd    104,500.00 EUR  88.93
      2      Nordic Facility   98,000.00 EUR  85.67

It goes on to show the arithmetic behind each total, every reason for each rejection, and the published rules. The example also has a much cheaper bid, which is rejected and so changes nobody's score.

## The two files
Both are JSON, and it's easiest to start from a copy of those in [example/](example). Numbers are plain decimals of any length, such as `1250.50`. Times need their offset from UTC, as in `2027-01-05T12:00:00+01:00`. An unknown field is refused, so a misspelled rule can't go unnoticed. Fields in **bold** are required.

The **rules** file is one object.

| Field | What it holds |
|-|-|
| **title**, **currency** | Texts for the report. Every price is in this currency. |
| **deadline** | The last moment at which a bid is on time. |
| required_documents | The names of the documents that a bid has to include. |
| max_price | The highest price that's allowed. |
| conditions | For the name of each fact, one of `{"at_least": 3}`, `{"at_most": 9}`, `{"between": [5, 250]}`, `{"must_be": false}` and `{"one_of": ["DE", "FR"]}`. Bounds include their ends. A condition has one test, so write a range with `between`. |
| low_price_percent | From 0 to 100. A price that's more than this percentage below the average of the other eligible bids' needs explaining. |
| **price_weight** | With the criteria's weights, it has to add up to 100. |
| criteria | A list such as `[{"name": "Method", "weight": 35, "max_mark": 10}]`. Each may have a `min_mark`, from 0 to its `max_mark`: the least average mark that passes. |
| min_quality | The least quality points that pass, from 0 to the sum of the criteria's weights. |
| evaluators | The names of the people who each mark every criterion. Required if there are criteria. |
| tie_breaks | A list of `"lower_price"`, `{"higher_mark": "Method"}` and `"earlier_receipt"`, in the order that they apply. |

The **bids** file is a list with an object for each bid.

| Field | What it holds |
|-|-|
| **bidder**, **received** | The supplier, and when its bid arrived. |
| price | Needed for an eligible bid, except with `--quality`. |
| price_explained | `true` once you've accepted the explanation of a low price. It's `false` if it's left out. |
| documents | The names of the documents that it includes. |
| facts | What the conditions ask about, such as `{"Insurance cover": 2000000, "Debarred": false}`. |
| disqualified | Any grounds that the officer found to reject it, such as `["collusion"]`. |
| marks | By criterion and evaluator, such as `{"Method": {"Ana": 9, "Ben": 8.5}}`. Needed for an eligible bid. |

## How the result is decided
A bid is **rejected** if it's late, lacks a required document, costs more than `max_price`, doesn't meet a condition or falls short of a minimum, or if you've disqualified it. Every other bid is **eligible**.

Nothing is scored while an eligible bid is **incomplete**. That doesn't reject the bid, and the report tells you what to put right. A bid is incomplete in any of these cases:

- It has no price above zero.
- It lacks a mark, or has one that's below 0, above its maximum or not asked for by the rules.
- It gives a fact of the wrong kind, such as "five" where a condition wants a number.
- Its supplier has an earlier eligible bid in the file.

A bid's total, out of 100, is the sum of its points:

    price points         = weight × lowest eligible price / price
    a criterion's points = weight × average mark / maximum mark

The average is the plain one of the evaluators' marks. A bid's quality points are the sum of its criteria's points.

The higher total wins. Exactly equal totals go to the tie-breaks, in order. Bids that are still level share a place, as in 1, 1, 3, and are listed in the file's order. A tie only stops a winner from being named if it's for first place.

## Exit codes
| Exit code | Meaning |
|-|-|
| 0 | A winner is named. With `--quality`, there are prices to open. |
| 1 | No winner is named: first place is a tie, an eligible bid is incomplete or has a low price that isn't explained, or no bid is eligible. With `--quality`, it isn't ready, or no bid qualifies. |
| 2 | A file or the command line can't be used. The message says why. |
| 3 | The report couldn't be written. If it was piped to a reader that went away, the code is 141. |

## Minimums
The rules may publish a minimum for a criterion's average mark, or for the quality points. A bid that's below one is rejected, so it needs no price and sets no lowest price. With `"min_mark": 7.5` for Method, the example's report has this:

      Nordic Facility, received 2027-01-05T11:58:00+01:00
        - Below the minimum: the average mark for Method is 7.33, and must be at least 7.5
        Method      35 × (7 + 8 + 7) / 3 / 10  ≈  25.67
        Experience  25 × (4 + 4 + 4) / 3 / 5   =  20.00
        Quality                                ≈  45.67

Exact values are compared, and reaching a minimum passes. A bid is only judged against the minimums once all its marks are in order.

## Judging quality first
If the prices are to stay sealed until the marks are in, run the tender in two stages. The first, the quality stage, says whose prices to open:

    tmp/sealed-bids --quality example/rules.json example/bids.json

Its report begins like this, and has no ranking or winner:

    Cleaning of the bus depot, 2027

    QUALIFIED: open the prices of these bids.
      - Brightway Ltd
      - Nordic Facility

It ignores any prices in the file, and makes every other check, including the minimums. If something has to be put right first, it says `NOT READY`, and if every bid is rejected, it says `NO BID QUALIFIES.`

The second stage is a full run. Enter the prices of the bids that qualified, and run the command without the option. A bid that qualified may still be rejected for its price.

## Very low prices
The rules may say how far below the others a price can be before it needs explaining. With `"low_price_percent": 25` in the example, and Nordic's price typed as 980.00, a full run says:

    NO WINNER YET: nothing is scored until these are put right.
      - Nordic Facility: 980.00 EUR is more than 25% below the other bids' average of 104,500.00 EUR, and needs explaining

Correct the price, or set `"price_explained": true` in the bid once you've accepted the supplier's explanation. It's then scored like any other. A low price never rejects a bid.

The average is the plain one of the other eligible bids' prices, explained or not. A rejected bid isn't in it, so the only eligible bid is never low. Exact values are compared, and a price that's exactly that far below isn't low. Low prices are only looked for once nothing else withholds the result.

## Names
A bid's documents, facts, text answers, criteria and evaluators needn't be spelled exactly as the rules have them, and bidders are compared with each other in the same way. None of these makes a difference:

- Case. The letters i, I, ı and İ count as one, so `VERGİ LEVHASI` matches `Vergi levhası`.
- Accents, so `DECLARATION` matches `Déclaration`. They're U+0300 to U+036F, once split from their letters, except that the iota in `ᾳ` counts as an iota, as it does in capitals. Other marks count, so `バス` isn't `パス`.
- Unicode's compatibility forms, so `ＩＳＯ　９００１` matches `ISO 9001`.
- U+2018, U+2019 or U+02BC for an apostrophe, and U+2010 to U+2015 or U+2212 for a hyphen.
- Outer spaces, the kind or number of spaces between words, and invisible characters such as a soft hyphen.

Rules in which two documents, conditions, criteria or evaluators match each other are refused.

## Limits
- Any difference that isn't listed under "Names" makes another name, such as a misspelling, or `Acme Ltd.` for `Acme Ltd`. So a misspelled document counts as missing, and those two count as two suppliers.
- Ignoring accents also joins letters that some languages keep apart, such as ñ and n. Two suppliers whose names differ only so, such as `Peña` and `Pena`, count as one.
- A point is always a decimal point, so `98.000` is ninety-eight.
- Disqualifying a bid doesn't reject the supplier's other bids. You have to disqualify each.

[NOTES.md](NOTES.md) has the rules that must always hold, and the smaller ones.

## What's proved
The proofs hold for any rules and bids, in every run that finishes. They start once the files have been read, and they cover what is decided. Of the report's text, they cover only the title and the paragraph below it.

**The right bids are rejected.**
- A bid is rejected exactly when it breaks a published rule or you've disqualified it. Every reason is found, and no false one is.
- A rejected bid is never ranked, and taking it away changes no score, place or winner.
- A bid is rejected for a minimum exactly when its marks are all in order and its exact average mark or quality points are below it. Every bid that's ranked or that qualifies is fully marked and reaches every minimum.
- Each condition that a rejected bid isn't known to meet is found either as a reason or as a fact of the wrong kind. The exception is a fact that's unreadable or given twice.

**The result waits when it has to.**
- No winner is named while an eligible bid is incomplete. Every such problem is found, and no false one is.
- No supplier is ranked twice under names that match. One with several eligible bids is pointed out just once, under the name in its second.
- No winner or tie is named while an eligible bid's low price is unexplained. Once no eligible bid is incomplete, exactly those prices are found, and nothing else withholds the result.
- A low price never rejects a bid, or changes a score or a place. The highest price is never low.
- A price, fact or mark that was found to be unreadable or given twice refuses the file exactly when its bid is eligible.

**The scores and places are right.**
- Each ranked bid's points and total are exactly what the formula gives. No price earns more than the price's weight, and the cheapest earns all of it.
- The higher exact total takes the better place. Equal totals go by the first tie-break that separates them, and otherwise share a place.
- A winner beats every other eligible bid, and a tie is only declared when bids share first place.
- Every plain decimal has exactly the value that it spells, and no other text counts as a number.
- Rounding gives the nearest figure, with halves away from zero. Enough decimal places are chosen for different totals on neighboring rows to look different.

**Prices play no part in the quality stage.**
- They're dropped before any bid is judged, so they can't change its report or exit code.
- It rejects bids by the same rules as a full run, except for `max_price`.
- It says `NOT READY` exactly when an eligible bid is incomplete in something other than its price.

**The right result is announced.**
- The paragraph below the title names the right winner, tied bids or qualified bids. If the result waits for a missing mark, it gives the bidder, the criterion and the evaluator.
- Names in that paragraph are as you wrote them, except that direction marks are left out and other control characters are replaced.
- Once the report is written, the exit code is 0 if there's a winner, or with `--quality` if bids qualify, and otherwise it's 1. If a file is refused or the report is lost, it's 2 or more.

## What's only tested
- **Reading the files.** Tests check that the rules and the bids are read as you wrote them, and that a value which is unreadable or given twice is noticed. They also check that faulty rules are refused, and that a broken layout, such as an unknown field, refuses the file even in a rejected bid.
- **Reading past a sealed price.** The quality stage accepts any price that's valid JSON. One that isn't, such as `98,000.00` without quotes, refuses the file in both stages.
- **Matching names.** Tests check which spellings count as the same name, and that matching loses none of a bid's documents, facts and marks. They try every Unicode character against its capital, its small letter and its other forms.
- **The rest of the report.** Tests check that the ranking, the arithmetic and the rejections show the proved values, with no direction marks. The same goes for the line about a low price, or about any problem other than a missing mark, including whom it names.
- **Smaller things.** Tests check that tied bids keep the file's order, that each of a bid's problems is listed once, which failure gives 2 and which gives 3, and that a run ends and doesn't crash.

## Working on the code
Start at src/main.stet, which reads the files. src/evaluation.stet decides a full run, src/qualification.stet decides the quality stage, and the modules in src/report/ write their reports. These commands run the proofs and the tests:

    stet prove --thorough
    stet test --thorough --scripts

A module's own tests are beside it. Those in src/scenes/ run the whole command, with a file for each subject, and share the helpers in running.tests, tenders.tests and generated.tests. Some run it on generated tenders, in both stages, and compare its exit code and its report, down to the last rejection, with a plain model (src/model.tests).

The scripts in test/ run the built command. One compares a tender of 10,000 bids with Python's exact fractions. A run of that size takes a second or two, and about 500 MB. Another runs numbers with 100,000 decimals against a time limit.
