// The minimums for a criterion's average mark and for the quality points.
import server/scenarios { CommandResult }
import ./running { refusal, run_tender, run_with_rules, with_tool }
import ./tenders { bid_from, just_late, marked, report_with_minimums, rules_for }

fn run_with_min_mark(least: Str) -> CommandResult {
  run_with_rules(`"max_mark": 5`, "\"max_mark\": 5, \"min_mark\": {least}")
}

fn run_with_min_quality(least: Str) -> CommandResult {
  run_with_rules(`"evaluators"`, "\"min_quality\": {least}, \"evaluators\"")
}

test "a minimum may be anywhere in its range, and is shown after the weights" with scenarios {
  with_tool(() => {
    for least in ["0", "2.50", "5.0"] {
      expect run_with_min_mark(least).stdout
        .contains("out of 5\n  Minimum      average mark of {least} for Experience\n  Evaluators")
    }

    for least in ["0", "36.5", "60.00"] {
      expect run_with_min_quality(least).stdout
        .contains("out of 5\n  Minimum      {least} quality points\n  Evaluators")
    }
  })
}

test "a minimum outside its range is refused" with scenarios {
  with_tool(() => {
    for least in ["-0.01", "5.001"] {
      expect run_with_min_mark(least)
        == refusal(`changed.json: criteria: min_mark for "Experience" must be from 0 to 5`)
    }

    for least in ["-0.01", "60.01"] {
      expect run_with_min_quality(least) == refusal(
        "changed.json: min_quality must be from 0 to 60, the sum of the criteria's weights"
      )
    }
  })
}

test "a bid that falls short is rejected with its working, and sets no lowest price"
    with scenarios {
  bids = [
    bid_from("Nordic", "98000", [marked("6 6 6", "3 3 3")]),
    bid_from("Mop & Go", "40000", [marked("5 6 6", "2 2 2")]),
    bid_from("Brightway", "104500", [marked("9 8 8.5", "4 5 4")]),
  ]
  with_tool(() => {
    expect run_tender(rules_for(:with_minimums), bids) == report_with_minimums(0, """
      Depot cleaning

      WINNER: Brightway

      RANKING
        Place  Bidder           Price  Total
        1      Brightway  104,500 EUR  88.93
        2      Nordic      98,000 EUR  76.00

      ARITHMETIC
        Price points = weight × lowest eligible price / price
        Other points = weight × average mark / maximum mark
        Marks are from Ana, Ben, Chidi, in that order.
        ≈ marks a figure that's rounded for display. Bids are compared by exact values.

        Brightway, received 2027-01-05T10:00:00Z
          Price       40 × 98,000 / 104,500        ≈  37.51
          Method      35 × (9 + 8 + 8.5) / 3 / 10  =  29.75
          Experience  25 × (4 + 5 + 4) / 3 / 5     ≈  21.67
          Total                                    ≈  88.93

        Nordic, received 2027-01-05T10:00:00Z
          Price       40 × 98,000 / 98,000       =  40.00
          Method      35 × (6 + 6 + 6) / 3 / 10  =  21.00
          Experience  25 × (3 + 3 + 3) / 3 / 5   =  15.00
          Total                                  =  76.00

      REJECTED BIDS
        Mop & Go, received 2027-01-05T10:00:00Z
          - Below the minimum: the average mark for Method is 5.67, and must be at least 6
          - Below the minimum: the quality points are 29.83, and must be at least 36
          Method      35 × (5 + 6 + 6) / 3 / 10  ≈  19.83
          Experience  25 × (2 + 2 + 2) / 3 / 5   =  10.00
          Quality                                ≈  29.83

      """)
  })
}

test "a bid that's just short looks it, needs no price and isn't a second bid" with scenarios {
  bids = [
    bid_from("Brightway", none, [marked("6 6 5.99", "5 5 5")]),
    bid_from("Brightway", "104500", [marked("9 8 8.5", "4 5 4")]),
    bid_from("Orbit", "50000", [marked("6 6 6", "3 3 2.999")], just_late),
  ]
  with_tool(() => {
    expect run_tender(rules_for(:with_minimums), bids) == report_with_minimums(0, """
      Depot cleaning

      WINNER: Brightway

      RANKING
        Place  Bidder           Price  Total
        1      Brightway  104,500 EUR  91.42

      ARITHMETIC
        Price points = weight × lowest eligible price / price
        Other points = weight × average mark / maximum mark
        Marks are from Ana, Ben, Chidi, in that order.
        ≈ marks a figure that's rounded for display. Bids are compared by exact values.

        Brightway, received 2027-01-05T10:00:00Z
          Price       40 × 104,500 / 104,500       =  40.00
          Method      35 × (9 + 8 + 8.5) / 3 / 10  =  29.75
          Experience  25 × (4 + 5 + 4) / 3 / 5     ≈  21.67
          Total                                    ≈  91.42

      REJECTED BIDS
        Brightway, received 2027-01-05T10:00:00Z
          - Below the minimum: the average mark for Method is 5.997, and must be at least 6
          Method      35 × (6 + 6 + 5.99) / 3 / 10  ≈  20.99
          Experience  25 × (5 + 5 + 5) / 3 / 5      =  25.00
          Quality                                   ≈  45.99
        Orbit, received 2027-01-05T12:00:01Z
          - Late: the deadline was 2027-01-05T12:00:00Z
          - Below the minimum: the quality points are 35.998, and must be at least 36
          Method      35 × (6 + 6 + 6) / 3 / 10     =  21.00
          Experience  25 × (3 + 3 + 2.999) / 3 / 5  ≈  15.00
          Quality                                   ≈  36.00

      """)
  })
}

test "only marks that are in order fall short, even while the result is withheld" with scenarios {
  bids = [
    bid_from("Nordic", "98000", [marked("1 1 1", "1 null 1")]),
    bid_from("Mop & Go", "40000", [marked("5 6 6", "5 5 5")]),
    bid_from("Orbit", "50000", [marked("0 0 0")], just_late),
    bid_from("Vega", "60000", [marked("-1 2 2", "1 1 1")]),
  ]
  with_tool(() => {
    expect run_tender(rules_for(:with_minimums), bids) == report_with_minimums(1, """
      Depot cleaning

      NO WINNER YET: nothing is scored until these are put right.
        - Nordic: no mark for Experience from Ben
        - Vega: the mark for Method from Ana must be from 0 to 10

      ELIGIBLE BIDS
        Nordic, received 2027-01-05T10:00:00Z
        Vega, received 2027-01-05T10:00:00Z

      REJECTED BIDS
        Mop & Go, received 2027-01-05T10:00:00Z
          - Below the minimum: the average mark for Method is 5.67, and must be at least 6
          Method      35 × (5 + 6 + 6) / 3 / 10  ≈  19.83
          Experience  25 × (5 + 5 + 5) / 3 / 5   =  25.00
          Quality                                ≈  44.83
        Orbit, received 2027-01-05T12:00:01Z
          - Late: the deadline was 2027-01-05T12:00:00Z

      """)
  })
}

test "a mark that's unreadable or given twice refuses the file, however poor the rest"
    with scenarios {
  // The last leaves every mark that the rules ask for as it was.
  (from, to) = each(
    (`"Ben": 2`, `"Ben": "two"`),
    (`"Ben": 2`, `"Ben": 2, "BEN": 2`),
    (`"marks": {`, `"marks": {"METHOD": {}, `),
    (`"marks": {`, `"marks": {"Charm": {"Ana": 1, "ANA": 1}, `),
  )
  with_tool(() => {
    poor = bid_from("A", "5", [marked("1 1 1", "2 2 2")])
    run = run_tender(rules_for(:with_minimums), [poor.replace(from, to)])
    expect run.exit_code == 2 and run.stderr.contains(": the bid from A ")

    late = bid_from("A", "5", [marked("1 1 1", "2 2 2")], just_late)
    shown = run_tender(rules_for(:with_minimums), [late.replace(from, to)]).stdout
    expect shown.contains("- Late") and not shown.contains("Below the minimum")
  })
}

test "a slip in a price or a fact doesn't save a bid, and comes before its working" with scenarios {
  with_tool(() => {
    poor = bid_from("A", `"n/a"`, [`"facts": {"Note": []}`, marked("5 5 5", "5 5 5")])
    expect run_tender(rules_for(:with_minimums), [poor]) == report_with_minimums(1, """
      Depot cleaning

      NO WINNER: no bid is eligible.

      REJECTED BIDS
        A, received 2027-01-05T10:00:00Z
          - Below the minimum: the average mark for Method is 5.00, and must be at least 6
          It also lists these, which the rules don't name: Note
          It also can't be read at "price": must be a plain decimal number, such as 1250.50
          It also can't be read at "facts.Note": must be true, false, a text or a plain decimal number
          Method      35 × (5 + 5 + 5) / 3 / 10  =  17.50
          Experience  25 × (5 + 5 + 5) / 3 / 5   =  25.00
          Quality                                =  42.50

      """)
  })
}
