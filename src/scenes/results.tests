// The result of a full run, with its ranking and its arithmetic.
import server/scenarios
import ./running {
  example_bids, example_rules, printed, run_example, run_files, run_tender, run_with_bids,
  run_with_rules, with_tool,
}
import ./tenders { bid_from, marked, rules_for }

test "the winner is named above the ranking" with scenarios {
  with_tool(() => {
    run = run_example()
    expect run.exit_code == 0
    expect run.stdout.contains("""
      WINNER: Brightway Ltd

      RANKING
        Place  Bidder                    Price  Total
        1      Brightway Ltd    104,500.00 EUR  88.93
        2      Nordic Facility   98,000.00 EUR  85.67

      """)
  })
}

test "totals that would look alike are shown with more places" with scenarios {
  bids = [bid_from("B0", "1000000.01"), bid_from("B1", "1000000.00")]
  with_tool(() => {
    expect run_tender(rules_for(:price_only, currency: "USD"), bids).stdout.contains("""
      WINNER: B1

      RANKING
        Place  Bidder             Price       Total
        1      B1      1,000,000.00 USD  100.000000
        2      B0      1,000,000.01 USD   99.999999

      """)
  })
}

test "the arithmetic has as many places as the totals need" with scenarios {
  bids = [
    bid_from("Alder", `"100000.01"`, [marked("8")]),
    bid_from("Birch", `"100000.00"`, [marked("8")]),
  ]
  with_tool(() => {
    expect run_tender(rules_for(:one_evaluator), bids) == printed(0, """
      Depot cleaning

      WINNER: Birch

      RANKING
        Place  Bidder           Price      Total
        1      Birch   100,000.00 EUR  88.000000
        2      Alder   100,000.01 EUR  87.999996

      ARITHMETIC
        Price points = weight × lowest eligible price / price
        Other points = weight × average mark / maximum mark
        Marks are from Ana, in that order.
        ≈ marks a figure that's rounded for display. Bids are compared by exact values.

        Birch, received 2027-01-05T10:00:00Z
          Price   40 × 100,000.00 / 100,000.00  =  40.000000
          Method  60 × 8 / 10                   =  48.000000
          Total                                 =  88.000000

        Alder, received 2027-01-05T10:00:00Z
          Price   40 × 100,000.00 / 100,000.01  ≈  39.999996
          Method  60 × 8 / 10                   =  48.000000
          Total                                 ≈  87.999996

      REJECTED BIDS
        None.

      PUBLISHED RULES
        Deadline    2027-01-05T12:00:00Z
        Weight 40   Price, in EUR
        Weight 60   Method, out of 10
        Evaluators  Ana

      """)
  })
}

test "a tie for first place names no winner" with scenarios {
  bids = [bid_from("B0", "50"), bid_from("B1", "150"), bid_from("B2", "50")]
  with_tool(() => {
    run = run_tender(rules_for(:price_only, currency: "USD"), bids)
    expect run.exit_code == 1
    expect run.stdout.contains("""
      NO WINNER: first place is a tie between these bids.
        - B0
        - B2

      RANKING
        Place    Bidder    Price   Total
        1 (tie)  B0       50 USD  100.00
        1 (tie)  B2       50 USD  100.00
        3        B1      150 USD   33.33

      EXACTLY EQUAL TOTALS
        B0 ties with B2: no published rule separates them

      """)
  })
}

test "the report says which tie-break decided" with scenarios {
  with_tool(() => {
    // Brightway is then 5 points behind on price, and 3.5 + 1.5 ahead on marks.
    run = run_files(
      example_rules,
      example_bids
        .replace("104500.00", "112000")
        .replace(`"Ana": 9,`, `"Ana": 8.5,`)
        .replace(`"Ben": 5,`, `"Ben": 4.9,`),
    )
    expect run.exit_code == 0 and run.stdout.contains("WINNER: Brightway Ltd\n")
    expect run.stdout.contains(
      "Brightway Ltd is ahead of Nordic Facility by tie-break 1: higher average mark for Method\n"
    )
  })
}

test "equal totals are explained pair by pair, even when first place stays a tie" with scenarios {
  published =
    rules_for(:one_evaluator, [`"tie_breaks": [{"higher_mark": "Method"}, "earlier_receipt"]`])
  bids = [
    bid_from("Alder", "85000", [marked("7")]),
    bid_from("Birch", "100000", [marked("8")]),
    bid_from("Cedar", "100000", [marked("8")]),
    bid_from("Dogwood", "85000", [marked("7")], "2027-01-05T09:00:00Z"),
  ]
  with_tool(() => {
    expect run_tender(published, bids) == printed(1, """
      Depot cleaning

      NO WINNER: first place is a tie between these bids.
        - Birch
        - Cedar

      RANKING
        Place    Bidder         Price  Total
        1 (tie)  Birch    100,000 EUR  82.00
        1 (tie)  Cedar    100,000 EUR  82.00
        3        Dogwood   85,000 EUR  82.00
        4        Alder     85,000 EUR  82.00

      EXACTLY EQUAL TOTALS
        Birch ties with Cedar: no published rule separates them
        Cedar is ahead of Dogwood by tie-break 1: higher average mark for Method
        Dogwood is ahead of Alder by tie-break 2: received earlier

      ARITHMETIC
        Price points = weight × lowest eligible price / price
        Other points = weight × average mark / maximum mark
        Marks are from Ana, in that order.
        ≈ marks a figure that's rounded for display. Bids are compared by exact values.

        Birch, received 2027-01-05T10:00:00Z
          Price   40 × 85,000 / 100,000  =  34.00
          Method  60 × 8 / 10            =  48.00
          Total                          =  82.00

        Cedar, received 2027-01-05T10:00:00Z
          Price   40 × 85,000 / 100,000  =  34.00
          Method  60 × 8 / 10            =  48.00
          Total                          =  82.00

        Dogwood, received 2027-01-05T09:00:00Z
          Price   40 × 85,000 / 85,000  =  40.00
          Method  60 × 7 / 10           =  42.00
          Total                         =  82.00

        Alder, received 2027-01-05T10:00:00Z
          Price   40 × 85,000 / 85,000  =  40.00
          Method  60 × 7 / 10           =  42.00
          Total                         =  82.00

      REJECTED BIDS
        None.

      PUBLISHED RULES
        Deadline     2027-01-05T12:00:00Z
        Weight 40    Price, in EUR
        Weight 60    Method, out of 10
        Evaluators   Ana
        Tie-break 1  higher average mark for Method
        Tie-break 2  received earlier

      """)
  })
}

test "the arithmetic is shown, and uses the lowest eligible price" with scenarios {
  with_tool(() => {
    expect run_example().stdout.contains("""
        Brightway Ltd, received 2027-01-04T16:20:00+01:00
          Price       40 × 98,000.00 / 104,500.00  ≈  37.51
          Method      35 × (9 + 8 + 8.5) / 3 / 10  =  29.75
          Experience  25 × (4 + 5 + 4) / 3 / 5     ≈  21.67
          Total                                    ≈  88.93

      """)
  })
}

test "one evaluator's mark is shown without an average" with scenarios {
  with_tool(() => {
    published = example_rules.replace(`, "Ben", "Chidi"`, "")
    only = bid_from("A", "5", [
      `"documents": ["Form of tender", "Tax certificate"]`,
      `"facts": {"Insurance cover": 1000000, "Debarred": false}`,
      marked("9", "0"),
    ])
    expect run_tender(published, [only]).stdout.contains("""
          Price       40 × 5 / 5   =  40.00
          Method      35 × 9 / 10  =  31.50
          Experience  25 × 0 / 5   =   0.00
          Total                    =  71.50
      """)
  })
}

test "a missing mark is reported, and no winner is named" with scenarios {
  with_tool(() => {
    run = run_with_bids(`, "Chidi": 8.5`, each("", `, "Chidi": null`))
    expect run.exit_code == 1
    expect run.stdout.starts_with("""
      Cleaning of the bus depot, 2027

      NO WINNER YET: nothing is scored until these are put right.
        - Brightway Ltd: no mark for Method from Chidi

      ELIGIBLE BIDS
        Brightway Ltd, received 2027-01-04T16:20:00+01:00
        Nordic Facility, received 2027-01-05T11:58:00+01:00

      REJECTED BIDS
      """)
  })
}

test "an incomplete bid's problems are listed in order, with second bids last" with scenarios {
  published = rules_for(:one_evaluator, [`"conditions": {"Staff": {"between": [5, 250]}}`])
  bids = [
    bid_from("Alder", "0", [
      `"marks": {"Method": {"Ana": 10.5, "Eve": 3}}`,
      `"facts": {"Staff": "five"}`,
    ]),
    bid_from("Peña", "90000", [marked("0"), `"facts": {"Staff": 5}`]),
    bid_from("Pena", "95000", [marked("10"), `"facts": {"Staff": 250}`]),
  ]
  with_tool(() => {
    expect run_tender(published, bids) == printed(1, """
      Depot cleaning

      NO WINNER YET: nothing is scored until these are put right.
        - Alder: needs a price above zero, or grounds to disqualify it
        - Alder: Staff must be from 5 to 250, but the bid gives another kind of value
        - Alder: the mark for Method from Ana must be from 0 to 10
        - Alder: the rules don't ask for a mark for Method from Eve
        - Pena: has more than one eligible bid

      ELIGIBLE BIDS
        Alder, received 2027-01-05T10:00:00Z
        Peña, received 2027-01-05T10:00:00Z
        Pena, received 2027-01-05T10:00:00Z

      REJECTED BIDS
        None.

      PUBLISHED RULES
        Deadline    2027-01-05T12:00:00Z
        Condition   Staff must be from 5 to 250
        Weight 40   Price, in EUR
        Weight 60   Method, out of 10
        Evaluators  Ana

      """)
  })
}

test "there may be no bids, or no eligible ones" with scenarios {
  with_tool(() => {
    run = if each(true, false) {
      run_with_bids(example_bids, "[]")
    } else {
      run_with_rules("2027-01-05", "2026-01-05")
    }

    expect run.exit_code == 1 and run.stdout.contains("NO WINNER: no bid is eligible.")
  })
}

test "the rules are shown" with scenarios {
  with_tool(() => {
    expect run_example().stdout.contains("Weight 35    Method, out of 10\n")
  })
}
