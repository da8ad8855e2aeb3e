// Prices that are so far below the others that they need explaining.
import server/scenarios { CommandResult }
import ../model { Entry, LowPercent, Minimums, Stage }
import ./generated { Offers, Ties }
import ./running { printed, refusal, run_tender, run_with_rules, with_tool, without_rejections }
import ./tenders { bid_from, just_late, marked, rules_for }

fn run_with_low_price_percent(percent: Str, stage: Stage) -> CommandResult {
  run_with_rules(`"price_weight"`, "\"low_price_percent\": {percent}, \"price_weight\"", stage)
}

test "the low price rule may be from 0 to 100, and is shown before the weights" with scenarios {
  with_tool(() => {
    for percent in ["0", "12.50", "100.0"] {
      for stage in Stage.all {
        expect run_with_low_price_percent(percent, stage).stdout.contains("""
            Condition    Debarred must be false
            Low price    more than {percent}% below the other bids' average
            Weight 40    Price, in EUR
          """)
      }
    }
  })
}

test "a low price rule outside its range is refused" with scenarios {
  with_tool(() => {
    for percent in ["-0.01", "100.5", "100.00000000000000000001"] {
      for stage in Stage.all {
        expect run_with_low_price_percent(percent, stage)
          == refusal(`changed.json, line 11: "low_price_percent": must be from 0 to 100`)
      }
    }
  })
}

fn low_price(percent: Str) -> Text { "\"low_price_percent\": {percent}" }

test "a low price withholds the result" with scenarios {
  published = rules_for(:two_evaluators, [
    low_price("25"),
    `"max_price": 120000`,
    `"conditions": {"Debarred": {"must_be": false}}`,
  ])
  facts = `"facts": {"Debarred": false}`
  bids = [
    bid_from("Brightway", "104500.00", [marked("9 8"), facts]),
    bid_from("Nordic", "980.00", [marked("7 8"), facts]),
  ]
  with_tool(() => {
    expect run_tender(published, bids) == printed(1, """
      Depot cleaning

      NO WINNER YET: nothing is scored until these are put right.
        - Nordic: 980.00 EUR is more than 25% below the other bids' average of 104,500.00 EUR, and needs explaining

      ELIGIBLE BIDS
        Brightway, received 2027-01-05T10:00:00Z
        Nordic, received 2027-01-05T10:00:00Z

      REJECTED BIDS
        None.

      PUBLISHED RULES
        Deadline    2027-01-05T12:00:00Z
        Max price   120,000 EUR
        Condition   Debarred must be false
        Low price   more than 25% below the other bids' average
        Weight 40   Price, in EUR
        Weight 60   Method, out of 10
        Evaluators  Ana, Ben

      """)
  })
}

test "a low price that's explained is scored like any other" with scenarios {
  bids = [
    bid_from("Brightway", "104500.00", [marked("9 8")]),
    bid_from("Nordic", "70000", [`"price_explained": true`, marked("7 8")]),
    bid_from("Harbor", "99000", [marked("8 8")]),
  ]
  with_tool(() => {
    expect run_tender(rules_for(:two_evaluators, [low_price("25")]), bids) == printed(0, """
      Depot cleaning

      WINNER: Nordic

      RANKING
        Place  Bidder              Price  Total
        1      Nordic         70,000 EUR  85.00
        2      Brightway  104,500.00 EUR  77.79
        3      Harbor         99,000 EUR  76.28

      ARITHMETIC
        Price points = weight × lowest eligible price / price
        Other points = weight × average mark / maximum mark
        Marks are from Ana, Ben, in that order.
        ≈ marks a figure that's rounded for display. Bids are compared by exact values.

        Nordic, received 2027-01-05T10:00:00Z
          Price   40 × 70,000 / 70,000   =  40.00
          Method  60 × (7 + 8) / 2 / 10  =  45.00
          Total                          =  85.00

        Brightway, received 2027-01-05T10:00:00Z
          Price   40 × 70,000 / 104,500.00  ≈  26.79
          Method  60 × (9 + 8) / 2 / 10     =  51.00
          Total                             ≈  77.79

        Harbor, received 2027-01-05T10:00:00Z
          Price   40 × 70,000 / 99,000   ≈  28.28
          Method  60 × (8 + 8) / 2 / 10  =  48.00
          Total                          ≈  76.28

      REJECTED BIDS
        None.

      PUBLISHED RULES
        Deadline    2027-01-05T12:00:00Z
        Low price   more than 25% below the other bids' average
        Weight 40   Price, in EUR
        Weight 60   Method, out of 10
        Evaluators  Ana, Ben

      """)
  })
}

test "once the prices are explained, the low price rule only adds its row to the report" (
  offers: Offers,
  ties: Ties,
  minimums: Minimums,
  low: LowPercent,
) with scenarios {
  entries = model.named(offers)
  with_tool(() => {
    plain = run_tender(model.rules_file(ties, minimums), entries.map(entry => entry.json()))
    run = run_tender(
      model.rules_file(ties, minimums, low),
      entries.map(entry => Entry { ..entry, is_explained: true }.json()),
    )
    expect run.exit_code == plain.exit_code
    expect run.stdout.lines().filter(line => not line.starts_with("  Low price "))
      == plain.stdout.lines()
  })
}

test "a price that's exactly that far below isn't low" with scenarios {
  bids = [bid_from("Alder", "900"), bid_from("Birch", "750"), bid_from("Cedar", "1100")]
  with_tool(() => {
    expect run_tender(rules_for(:price_only, [low_price("25")]), bids) == printed(0, """
      Road salt

      WINNER: Birch

      RANKING
        Place  Bidder      Price   Total
        1      Birch     750 EUR  100.00
        2      Alder     900 EUR   83.33
        3      Cedar   1,100 EUR   68.18

      ARITHMETIC
        Price points = weight × lowest eligible price / price
        ≈ marks a figure that's rounded for display. Bids are compared by exact values.

        Birch, received 2027-01-05T10:00:00Z
          Price  100 × 750 / 750  =  100.00
          Total                   =  100.00

        Alder, received 2027-01-05T10:00:00Z
          Price  100 × 750 / 900  ≈  83.33
          Total                   ≈  83.33

        Cedar, received 2027-01-05T10:00:00Z
          Price  100 × 750 / 1,100  ≈  68.18
          Total                     ≈  68.18

      REJECTED BIDS
        None.

      PUBLISHED RULES
        Deadline    2027-01-05T12:00:00Z
        Low price   more than 25% below the other bids' average
        Weight 100  Price, in EUR

      """)
    expect run_tender(rules_for(:price_only, [low_price("24.99999999999999999999")]), bids).stdout
      .contains("- Birch: 750 EUR is more")
  })
}

test "each low price gets a line, and an explained one still counts in the average" with scenarios {
  bids = [
    bid_from("Alder", "1500"),
    bid_from("Birch", "800", [`"price_explained": false`]),
    bid_from("Cedar", "500", [`"price_explained": true`]),
    bid_from("Dogwood", "1700"),
    bid_from("Elm", "700.10"),
  ]
  with_tool(() => {
    expect run_tender(rules_for(:price_only, [low_price("12.5")]), bids) == printed(1, """
      Road salt

      NO WINNER YET: nothing is scored until these are put right.
        - Birch: 800 EUR is more than 12.5% below the other bids' average of 1,100.03 EUR, and needs explaining
        - Elm: 700.10 EUR is more than 12.5% below the other bids' average of 1,125.00 EUR, and needs explaining

      ELIGIBLE BIDS
        Alder, received 2027-01-05T10:00:00Z
        Birch, received 2027-01-05T10:00:00Z
        Cedar, received 2027-01-05T10:00:00Z
        Dogwood, received 2027-01-05T10:00:00Z
        Elm, received 2027-01-05T10:00:00Z

      REJECTED BIDS
        None.

      PUBLISHED RULES
        Deadline    2027-01-05T12:00:00Z
        Low price   more than 12.5% below the other bids' average
        Weight 100  Price, in EUR

      """)
  })
}

test "low prices wait until nothing else withholds the result" with scenarios {
  bids = [
    bid_from("Brightway", "104500.00", [marked("9")]),
    bid_from("Nordic", "980.00", [marked("7 8")]),
  ]
  with_tool(() => {
    expect run_tender(rules_for(:two_evaluators, [low_price("25")]), bids) == printed(1, """
      Depot cleaning

      NO WINNER YET: nothing is scored until these are put right.
        - Brightway: no mark for Method from Ben

      ELIGIBLE BIDS
        Brightway, received 2027-01-05T10:00:00Z
        Nordic, received 2027-01-05T10:00:00Z

      REJECTED BIDS
        None.

      PUBLISHED RULES
        Deadline    2027-01-05T12:00:00Z
        Low price   more than 25% below the other bids' average
        Weight 40   Price, in EUR
        Weight 60   Method, out of 10
        Evaluators  Ana, Ben

      """)
  })
}

test "with nothing to compare it with, a price isn't low" with scenarios {
  bids = [bid_from("Alder", "900"), bid_from("Birch", none, [], just_late)]
  with_tool(() => {
    expect run_tender(rules_for(:price_only, [low_price("0")]), bids) == printed(0, """
      Road salt

      WINNER: Alder

      RANKING
        Place  Bidder    Price   Total
        1      Alder   900 EUR  100.00

      ARITHMETIC
        Price points = weight × lowest eligible price / price
        ≈ marks a figure that's rounded for display. Bids are compared by exact values.

        Alder, received 2027-01-05T10:00:00Z
          Price  100 × 900 / 900  =  100.00
          Total                   =  100.00

      REJECTED BIDS
        Birch, received 2027-01-05T12:00:01Z
          - Late: the deadline was 2027-01-05T12:00:00Z

      PUBLISHED RULES
        Deadline    2027-01-05T12:00:00Z
        Low price   more than 0% below the other bids' average
        Weight 100  Price, in EUR

      """)
  })
}

test "the quality stage doesn't look for low prices" with scenarios {
  bids = [
    bid_from("Brightway", "104500.00", [marked("9 8")]),
    bid_from("Nordic", "980.00", [marked("7 8")]),
  ]
  with_tool(() => {
    expect run_tender(rules_for(:two_evaluators, [low_price("25")]), bids, :quality)
      == printed(0, """
        Depot cleaning

        QUALIFIED: open the prices of these bids.
          - Brightway
          - Nordic

        ARITHMETIC
          Points = weight × average mark / maximum mark
          Marks are from Ana, Ben, in that order.
          ≈ marks a figure that's rounded for display. Bids are compared by exact values.

          Brightway, received 2027-01-05T10:00:00Z
            Method   60 × (9 + 8) / 2 / 10  =  51.00
            Quality                         =  51.00

          Nordic, received 2027-01-05T10:00:00Z
            Method   60 × (7 + 8) / 2 / 10  =  45.00
            Quality                         =  45.00

        REJECTED BIDS
          None.

        PUBLISHED RULES
          Deadline    2027-01-05T12:00:00Z
          Low price   more than 25% below the other bids' average
          Weight 40   Price, in EUR
          Weight 60   Method, out of 10
          Evaluators  Ana, Ben

        """)
  })
}

test "a rejected bid's price neither makes another look low nor hides one that is" with scenarios {
  rejected = bid_from("Out", each("0.01", "1000000"), [`"disqualified": ["collusion"]`])
  bids = [bid_from("Alder", "1000"), bid_from("Birch", each("700", "800"))]
  rivals = bids.first_items(each(1, 2))
  published = rules_for(:price_only, [low_price("25")])
  with_tool(() => {
    expect without_rejections(run_tender(published, rivals + [rejected]))
      == without_rejections(run_tender(published, rivals))
  })
}
