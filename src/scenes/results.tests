// The result of a full run, with its ranking and its arithmetic.
import server/scenarios
import ./running {
  example_bids, example_rules, run_example, run_files, run_tender, run_with_bids, run_with_rules,
  with_tool,
}
import ./tenders { bid_from, marked, rules_for }

test "the winner is named above the ranking" with scenarios {
  with_tool(() => {
    run = run_example()
    expect run.exit_code == 0
    expect run.stdout.contains("""
      WINNER: Brightway Ltd

      RANKING
        Place  Bidder                    Price  Total
        1      Brightway Ltd    104,500.00 EUR  88.93
        2      Nordic Facility   98,000.00 EUR  85.67

      """)
  })
}

test "totals that would look alike are shown with more places" with scenarios {
  bids = [bid_from("B0", "1000000.01"), bid_from("B1", "1000000.00")]
  with_tool(() => {
    expect run_tender(rules_for(:price_only, currency: "USD"), bids).stdout.contains("""
      WINNER: B1

      RANKING
        Place  Bidder             Price       Total
        1      B1      1,000,000.00 USD  100.000000
        2      B0      1,000,000.01 USD   99.999999

      """)
  })
}

test "a tie for first place names no winner" with scenarios {
  bids = [bid_from("B0", "50"), bid_from("B1", "150"), bid_from("B2", "50")]
  with_tool(() => {
    run = run_tender(rules_for(:price_only, currency: "USD"), bids)
    expect run.exit_code == 1
    expect run.stdout.contains("""
      NO WINNER: first place is a tie between these bids.
        - B0
        - B2

      RANKING
        Place    Bidder    Price   Total
        1 (tie)  B0       50 USD  100.00
        1 (tie)  B2       50 USD  100.00
        3        B1      150 USD   33.33

      EXACTLY EQUAL TOTALS
        B0 ties with B2: no published rule separates them

      """)
  })
}

test "the report says which tie-break decided" with scenarios {
  with_tool(() => {
    // Brightway is then 5 points behind on price, and 3.5 + 1.5 ahead on marks.
    run = run_files(
      example_rules,
      example_bids
        .replace("104500.00", "112000")
        .replace(`"Ana": 9,`, `"Ana": 8.5,`)
        .replace(`"Ben": 5,`, `"Ben": 4.9,`),
    )
    expect run.exit_code == 0 and run.stdout.contains("WINNER: Brightway Ltd\n")
    expect run.stdout.contains(
      "Brightway Ltd is ahead of Nordic Facility by tie-break 1: higher average mark for Method\n"
    )
  })
}

test "the arithmetic is shown, and uses the lowest eligible price" with scenarios {
  with_tool(() => {
    expect run_example().stdout.contains("""
        Brightway Ltd, received 2027-01-04T16:20:00+01:00
          Price       40 × 98,000.00 / 104,500.00  ≈  37.51
          Method      35 × (9 + 8 + 8.5) / 3 / 10  =  29.75
          Experience  25 × (4 + 5 + 4) / 3 / 5     ≈  21.67
          Total                                    ≈  88.93

      """)
  })
}

test "one evaluator's mark is shown without an average" with scenarios {
  with_tool(() => {
    published = example_rules.replace(`, "Ben", "Chidi"`, "")
    only = bid_from("A", "5", [
      `"documents": ["Form of tender", "Tax certificate"]`,
      `"facts": {"Insurance cover": 1000000, "Debarred": false}`,
      marked("9", "0"),
    ])
    expect run_tender(published, [only]).stdout.contains("""
          Price       40 × 5 / 5   =  40.00
          Method      35 × 9 / 10  =  31.50
          Experience  25 × 0 / 5   =   0.00
          Total                    =  71.50
      """)
  })
}

test "a missing mark is reported, and no winner is named" with scenarios {
  with_tool(() => {
    run = run_with_bids(`, "Chidi": 8.5`, each("", `, "Chidi": null`))
    expect run.exit_code == 1
    expect run.stdout.starts_with("""
      Cleaning of the bus depot, 2027

      NO WINNER YET: nothing is scored until these are put right.
        - Brightway Ltd: no mark for Method from Chidi

      ELIGIBLE BIDS
        Brightway Ltd, received 2027-01-04T16:20:00+01:00
        Nordic Facility, received 2027-01-05T11:58:00+01:00

      REJECTED BIDS
      """)
  })
}

test "there may be no bids, or no eligible ones" with scenarios {
  with_tool(() => {
    run = if each(true, false) {
      run_with_bids(example_bids, "[]")
    } else {
      run_with_rules("2027-01-05", "2026-01-05")
    }

    expect run.exit_code == 1 and run.stdout.contains("NO WINNER: no bid is eligible.")
  })
}

test "the rules are shown" with scenarios {
  with_tool(() => {
    expect run_example().stdout.contains("Weight 35    Method, out of 10\n")
  })
}
