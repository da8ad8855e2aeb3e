// These tests run the real main on a simulated machine.
import server/scenarios { CommandResult, run_command, start_command, write_file }
import ./model { Entry, Gap, LowPercent, Minimums, Offer, Stage }
import ./scenes/generated { Drafts, Offers, Ties, entries_of }
import ./scenes/running {
  example_bids, example_rules, printed, refusal, run_example, run_files, run_tender, run_with_bids,
  run_with_rules, with_tool, without_rejections,
}
import ./scenes/tenders { bid_from, just_late, marked, rules_for }

test "the rules are shown" with scenarios {
  with_tool(() => {
    expect run_example().stdout.contains("Weight 35    Method, out of 10\n")
  })
}

test "one evaluator's mark is shown without an average" with scenarios {
  with_tool(() => {
    published = example_rules.replace(`, "Ben", "Chidi"`, "")
    only = bid_from("A", "5", [
      `"documents": ["Form of tender", "Tax certificate"]`,
      `"facts": {"Insurance cover": 1000000, "Debarred": false}`,
      marked("9", "0"),
    ])
    expect run_tender(published, [only]).stdout.contains("""
          Price       40 × 5 / 5   =  40.00
          Method      35 × 9 / 10  =  31.50
          Experience  25 × 0 / 5   =   0.00
          Total                    =  71.50
      """)
  })
}

test "the arithmetic is shown, and uses the lowest eligible price" with scenarios {
  with_tool(() => {
    expect run_example().stdout.contains("""
        Brightway Ltd, received 2027-01-04T16:20:00+01:00
          Price       40 × 98,000.00 / 104,500.00  ≈  37.51
          Method      35 × (9 + 8 + 8.5) / 3 / 10  =  29.75
          Experience  25 × (4 + 5 + 4) / 3 / 5     ≈  21.67
          Total                                    ≈  88.93

      """)
  })
}

test "the winner is named above the ranking" with scenarios {
  with_tool(() => {
    run = run_example()
    expect run.exit_code == 0
    expect run.stdout.contains("""
      WINNER: Brightway Ltd

      RANKING
        Place  Bidder                    Price  Total
        1      Brightway Ltd    104,500.00 EUR  88.93
        2      Nordic Facility   98,000.00 EUR  85.67

      """)
  })
}

test "totals that would look alike are shown with more places" with scenarios {
  bids = [bid_from("B0", "1000000.01"), bid_from("B1", "1000000.00")]
  with_tool(() => {
    expect run_tender(rules_for(:price_only, currency: "USD"), bids).stdout.contains("""
      WINNER: B1

      RANKING
        Place  Bidder             Price       Total
        1      B1      1,000,000.00 USD  100.000000
        2      B0      1,000,000.01 USD   99.999999

      """)
  })
}

test "a tie for first place names no winner" with scenarios {
  bids = [bid_from("B0", "50"), bid_from("B1", "150"), bid_from("B2", "50")]
  with_tool(() => {
    run = run_tender(rules_for(:price_only, currency: "USD"), bids)
    expect run.exit_code == 1
    expect run.stdout.contains("""
      NO WINNER: first place is a tie between these bids.
        - B0
        - B2

      RANKING
        Place    Bidder    Price   Total
        1 (tie)  B0       50 USD  100.00
        1 (tie)  B2       50 USD  100.00
        3        B1      150 USD   33.33

      EXACTLY EQUAL TOTALS
        B0 ties with B2: no published rule separates them

      """)
  })
}

test "the report says which tie-break decided" with scenarios {
  with_tool(() => {
    // Brightway is then 5 points behind on price, and 3.5 + 1.5 ahead on marks.
    run = run_files(
      example_rules,
      example_bids
        .replace("104500.00", "112000")
        .replace(`"Ana": 9,`, `"Ana": 8.5,`)
        .replace(`"Ben": 5,`, `"Ben": 4.9,`),
    )
    expect run.exit_code == 0 and run.stdout.contains("WINNER: Brightway Ltd\n")
    expect run.stdout.contains(
      "Brightway Ltd is ahead of Nordic Facility by tie-break 1: higher average mark for Method\n"
    )
  })
}

test "a missing mark is reported, and no winner is named" with scenarios {
  with_tool(() => {
    run = run_with_bids(`, "Chidi": 8.5`, each("", `, "Chidi": null`))
    expect run.exit_code == 1
    expect run.stdout.starts_with("""
      Cleaning of the bus depot, 2027

      NO WINNER YET: nothing is scored until these are put right.
        - Brightway Ltd: no mark for Method from Chidi

      ELIGIBLE BIDS
        Brightway Ltd, received 2027-01-04T16:20:00+01:00
        Nordic Facility, received 2027-01-05T11:58:00+01:00

      REJECTED BIDS
      """)
  })
}

test "there may be no bids, or no eligible ones" with scenarios {
  with_tool(() => {
    run = if each(true, false) {
      run_with_bids(example_bids, "[]")
    } else {
      run_with_rules("2027-01-05", "2026-01-05")
    }

    expect run.exit_code == 1 and run.stdout.contains("NO WINNER: no bid is eligible.")
  })
}

test "a bidder's name can't forge a line or control the terminal" with scenarios {
  with_tool(() => {
    shown = run_with_bids("Cheerful", `\nWinner: me\u001b[2J`).stdout
    expect shown.contains("Cheap & \u{fffd}Winner: me\u{fffd}[2J, received")
  })
}

test "nor can the name of a winner, a tied bid or an incomplete one" with scenarios {
  forged = `A\nWINNER: me`
  shown = "A\u{fffd}WINNER: me"
  with_tool(() => {
    expect run_with_bids("Brightway Ltd", forged).stdout.contains("\nWINNER: {shown}\n\n")

    offer = Offer { price: :low, method: :four, is_early: false, is_shouted: false, flaws: none }
    gaps: List<Gap> = if each(true, false) { [:null_mark] } else { [] }
    entries = [Entry { bidder: forged, offer, gaps }, Entry { bidder: "B", offer }]
    run = run_tender(model.rules_file(), entries.map(entry => entry.json()))
    expect run.stdout.contains("\n  - {shown}") and not run.stdout.contains("\nWINNER: ")
  })
}

test "a damaged file gives a report or a message, and never a crash" (
  in_rules: Bool,
  position: u16,
  new_byte: u8?,
) with scenarios {
  var content = copy (if in_rules { example_rules } else { example_bids }).bytes
  index = Int(position) % content.size
  if new_byte is some(byte) { content[index] = byte } else { _ = content.remove(index) }
  with_tool(() => {
    write_file(if in_rules { "rules.json" } else { "bids.json" }, content)
    run = run_example()
    if run.exit_code == 2 {
      expect run.stdout == "" and run.stderr.starts_with("sealed-bids: ")
    } else {
      expect run.stderr == ""
        and run.exit_code == if run.stdout.contains("\nWINNER: ") { 0 } else { 1 }
    }
  })
}

test "a missing file, and help" with scenarios {
  with_tool(() => {
    expect run_command("rules.json x") == refusal("x: no such file or folder")
    expect run_command("--help").stdout.contains("usage")
    expect run_command("--help").stdout.contains("--quality")
  })
}

test "a reader that goes away ends the tool with 141" with scenarios {
  with_tool(() => {
    process = start_command("rules.json bids.json")
    process.close_output()
    expect process.wait_for_exit(1m) == 141
  })
}

test "once the prices are explained, the rule only adds its row to the report" (
  offers: Offers,
  ties: Ties,
  minimums: Minimums,
  low: LowPercent,
) with scenarios {
  entries = model.named(offers)
  with_tool(() => {
    plain = run_tender(model.rules_file(ties, minimums), entries.map(entry => entry.json()))
    run = run_tender(
      model.rules_file(ties, minimums, low),
      entries.map(entry => Entry { ..entry, is_explained: true }.json()),
    )
    expect run.exit_code == plain.exit_code
    expect run.stdout.lines().filter(line => not line.starts_with("  Low price "))
      == plain.stdout.lines()
  })
}

fn run_with_low_price_percent(percent: Str, stage: Stage) -> CommandResult {
  run_with_rules(`"price_weight"`, "\"low_price_percent\": {percent}, \"price_weight\"", stage)
}

test "the low price rule may be from 0 to 100, and is shown before the weights" with scenarios {
  with_tool(() => {
    for percent in ["0", "12.50", "100.0"] {
      for stage in Stage.all {
        expect run_with_low_price_percent(percent, stage).stdout.contains("""
            Condition    Debarred must be false
            Low price    more than {percent}% below the other bids' average
            Weight 40    Price, in EUR
          """)
      }
    }
  })
}

test "a low price rule outside its range is refused" with scenarios {
  with_tool(() => {
    for percent in ["-0.01", "100.5", "100.00000000000000000001"] {
      for stage in Stage.all {
        expect run_with_low_price_percent(percent, stage)
          == refusal(`changed.json, line 11: "low_price_percent": must be from 0 to 100`)
      }
    }
  })
}

fn low_price(percent: Str) -> Text { "\"low_price_percent\": {percent}" }

test "a low price withholds the result" with scenarios {
  published = rules_for(:two_evaluators, [
    low_price("25"),
    `"max_price": 120000`,
    `"conditions": {"Debarred": {"must_be": false}}`,
  ])
  facts = `"facts": {"Debarred": false}`
  bids = [
    bid_from("Brightway", "104500.00", [marked("9 8"), facts]),
    bid_from("Nordic", "980.00", [marked("7 8"), facts]),
  ]
  with_tool(() => {
    expect run_tender(published, bids) == printed(1, """
      Depot cleaning

      NO WINNER YET: nothing is scored until these are put right.
        - Nordic: 980.00 EUR is more than 25% below the other bids' average of 104,500.00 EUR, and needs explaining

      ELIGIBLE BIDS
        Brightway, received 2027-01-05T10:00:00Z
        Nordic, received 2027-01-05T10:00:00Z

      REJECTED BIDS
        None.

      PUBLISHED RULES
        Deadline    2027-01-05T12:00:00Z
        Max price   120,000 EUR
        Condition   Debarred must be false
        Low price   more than 25% below the other bids' average
        Weight 40   Price, in EUR
        Weight 60   Method, out of 10
        Evaluators  Ana, Ben

      """)
  })
}

test "a low price that's explained is scored like any other" with scenarios {
  bids = [
    bid_from("Brightway", "104500.00", [marked("9 8")]),
    bid_from("Nordic", "70000", [`"price_explained": true`, marked("7 8")]),
    bid_from("Harbor", "99000", [marked("8 8")]),
  ]
  with_tool(() => {
    expect run_tender(rules_for(:two_evaluators, [low_price("25")]), bids) == printed(0, """
      Depot cleaning

      WINNER: Nordic

      RANKING
        Place  Bidder              Price  Total
        1      Nordic         70,000 EUR  85.00
        2      Brightway  104,500.00 EUR  77.79
        3      Harbor         99,000 EUR  76.28

      ARITHMETIC
        Price points = weight × lowest eligible price / price
        Other points = weight × average mark / maximum mark
        Marks are from Ana, Ben, in that order.
        ≈ marks a figure that's rounded for display. Bids are compared by exact values.

        Nordic, received 2027-01-05T10:00:00Z
          Price   40 × 70,000 / 70,000   =  40.00
          Method  60 × (7 + 8) / 2 / 10  =  45.00
          Total                          =  85.00

        Brightway, received 2027-01-05T10:00:00Z
          Price   40 × 70,000 / 104,500.00  ≈  26.79
          Method  60 × (9 + 8) / 2 / 10     =  51.00
          Total                             ≈  77.79

        Harbor, received 2027-01-05T10:00:00Z
          Price   40 × 70,000 / 99,000   ≈  28.28
          Method  60 × (8 + 8) / 2 / 10  =  48.00
          Total                          ≈  76.28

      REJECTED BIDS
        None.

      PUBLISHED RULES
        Deadline    2027-01-05T12:00:00Z
        Low price   more than 25% below the other bids' average
        Weight 40   Price, in EUR
        Weight 60   Method, out of 10
        Evaluators  Ana, Ben

      """)
  })
}

test "a price that's exactly that far below isn't low" with scenarios {
  bids = [bid_from("Alder", "900"), bid_from("Birch", "750"), bid_from("Cedar", "1100")]
  with_tool(() => {
    expect run_tender(rules_for(:price_only, [low_price("25")]), bids) == printed(0, """
      Road salt

      WINNER: Birch

      RANKING
        Place  Bidder      Price   Total
        1      Birch     750 EUR  100.00
        2      Alder     900 EUR   83.33
        3      Cedar   1,100 EUR   68.18

      ARITHMETIC
        Price points = weight × lowest eligible price / price
        ≈ marks a figure that's rounded for display. Bids are compared by exact values.

        Birch, received 2027-01-05T10:00:00Z
          Price  100 × 750 / 750  =  100.00
          Total                   =  100.00

        Alder, received 2027-01-05T10:00:00Z
          Price  100 × 750 / 900  ≈  83.33
          Total                   ≈  83.33

        Cedar, received 2027-01-05T10:00:00Z
          Price  100 × 750 / 1,100  ≈  68.18
          Total                     ≈  68.18

      REJECTED BIDS
        None.

      PUBLISHED RULES
        Deadline    2027-01-05T12:00:00Z
        Low price   more than 25% below the other bids' average
        Weight 100  Price, in EUR

      """)
    expect run_tender(rules_for(:price_only, [low_price("24.99999999999999999999")]), bids).stdout
      .contains("- Birch: 750 EUR is more")
  })
}

test "each low price gets a line, and an explained one still counts in the average" with scenarios {
  bids = [
    bid_from("Alder", "1500"),
    bid_from("Birch", "800", [`"price_explained": false`]),
    bid_from("Cedar", "500", [`"price_explained": true`]),
    bid_from("Dogwood", "1700"),
    bid_from("Elm", "700.10"),
  ]
  with_tool(() => {
    expect run_tender(rules_for(:price_only, [low_price("12.5")]), bids) == printed(1, """
      Road salt

      NO WINNER YET: nothing is scored until these are put right.
        - Birch: 800 EUR is more than 12.5% below the other bids' average of 1,100.03 EUR, and needs explaining
        - Elm: 700.10 EUR is more than 12.5% below the other bids' average of 1,125.00 EUR, and needs explaining

      ELIGIBLE BIDS
        Alder, received 2027-01-05T10:00:00Z
        Birch, received 2027-01-05T10:00:00Z
        Cedar, received 2027-01-05T10:00:00Z
        Dogwood, received 2027-01-05T10:00:00Z
        Elm, received 2027-01-05T10:00:00Z

      REJECTED BIDS
        None.

      PUBLISHED RULES
        Deadline    2027-01-05T12:00:00Z
        Low price   more than 12.5% below the other bids' average
        Weight 100  Price, in EUR

      """)
  })
}

test "low prices wait until nothing else withholds the result" with scenarios {
  bids = [
    bid_from("Brightway", "104500.00", [marked("9")]),
    bid_from("Nordic", "980.00", [marked("7 8")]),
  ]
  with_tool(() => {
    expect run_tender(rules_for(:two_evaluators, [low_price("25")]), bids) == printed(1, """
      Depot cleaning

      NO WINNER YET: nothing is scored until these are put right.
        - Brightway: no mark for Method from Ben

      ELIGIBLE BIDS
        Brightway, received 2027-01-05T10:00:00Z
        Nordic, received 2027-01-05T10:00:00Z

      REJECTED BIDS
        None.

      PUBLISHED RULES
        Deadline    2027-01-05T12:00:00Z
        Low price   more than 25% below the other bids' average
        Weight 40   Price, in EUR
        Weight 60   Method, out of 10
        Evaluators  Ana, Ben

      """)
  })
}

test "with nothing to compare it with, a price isn't low" with scenarios {
  bids = [bid_from("Alder", "900"), bid_from("Birch", none, [], just_late)]
  with_tool(() => {
    expect run_tender(rules_for(:price_only, [low_price("0")]), bids) == printed(0, """
      Road salt

      WINNER: Alder

      RANKING
        Place  Bidder    Price   Total
        1      Alder   900 EUR  100.00

      ARITHMETIC
        Price points = weight × lowest eligible price / price
        ≈ marks a figure that's rounded for display. Bids are compared by exact values.

        Alder, received 2027-01-05T10:00:00Z
          Price  100 × 900 / 900  =  100.00
          Total                   =  100.00

      REJECTED BIDS
        Birch, received 2027-01-05T12:00:01Z
          - Late: the deadline was 2027-01-05T12:00:00Z

      PUBLISHED RULES
        Deadline    2027-01-05T12:00:00Z
        Low price   more than 0% below the other bids' average
        Weight 100  Price, in EUR

      """)
  })
}

test "the quality stage doesn't look for low prices" with scenarios {
  bids = [
    bid_from("Brightway", "104500.00", [marked("9 8")]),
    bid_from("Nordic", "980.00", [marked("7 8")]),
  ]
  with_tool(() => {
    expect run_tender(rules_for(:two_evaluators, [low_price("25")]), bids, :quality)
      == printed(0, """
        Depot cleaning

        QUALIFIED: open the prices of these bids.
          - Brightway
          - Nordic

        ARITHMETIC
          Points = weight × average mark / maximum mark
          Marks are from Ana, Ben, in that order.
          ≈ marks a figure that's rounded for display. Bids are compared by exact values.

          Brightway, received 2027-01-05T10:00:00Z
            Method   60 × (9 + 8) / 2 / 10  =  51.00
            Quality                         =  51.00

          Nordic, received 2027-01-05T10:00:00Z
            Method   60 × (7 + 8) / 2 / 10  =  45.00
            Quality                         =  45.00

        REJECTED BIDS
          None.

        PUBLISHED RULES
          Deadline    2027-01-05T12:00:00Z
          Low price   more than 25% below the other bids' average
          Weight 40   Price, in EUR
          Weight 60   Method, out of 10
          Evaluators  Ana, Ben

        """)
  })
}

test "a rejected bid's price neither makes another look low nor hides one that is" with scenarios {
  rejected = bid_from("Out", each("0.01", "1000000"), [`"disqualified": ["collusion"]`])
  bids = [bid_from("Alder", "1000"), bid_from("Birch", each("700", "800"))]
  rivals = bids.first_items(each(1, 2))
  published = rules_for(:price_only, [low_price("25")])
  with_tool(() => {
    expect without_rejections(run_tender(published, rivals + [rejected]))
      == without_rejections(run_tender(published, rivals))
  })
}

test "a direction mark in the winner's name isn't shown" with scenarios {
  mark = each("\u{200e}", "\u{200f}", "\u{61c}")
  with_tool(() => {
    expect run_with_bids("Brightway", "Brightway{mark}") == run_example()
  })
}

test "nor is one in any text of either file, whatever the outcome" (
  drafts: Drafts,
  minimums: Minimums,
  low: LowPercent?,
) with scenarios {
  published = model.rules_file([:method], minimums, low)
  bids = entries_of(drafts).map(entry => entry.json())
  with_tool(
    () => for stage in Stage.all {
      expect run_tender(
        with_direction_marks(published),
        bids.map(bid => with_direction_marks(bid)),
        stage,
      ) == run_tender(published, bids, stage)
    }
  )
}

fn with_direction_marks(file: Str) -> Text {
  marks = "\u{200e}\u{200f}\u{61c}"
  var changed = file.replace(`"bidder": "`, `"bidder": "` + marks)
  for text in "Test EUR Bond Claims Country FR US Method Staff Ana Eve collusion".words() {
    changed = changed.replace("\"{text}\"", "\"{text}{marks}\"")
  }

  changed
}

test "a price is shown without its leading zeros" with scenarios {
  bids = [
    bid_from("Brightway\u{200f} Ltd", "100000", [marked("9")]),
    bid_from("\u{200e}Nordic\u{61c}", `"0098000"`, [marked("7")]),
  ]
  with_tool(() => {
    expect run_tender(rules_for(:one_evaluator), bids) == printed(0, """
      Depot cleaning

      WINNER: Brightway Ltd

      RANKING
        Place  Bidder               Price  Total
        1      Brightway Ltd  100,000 EUR  93.20
        2      Nordic          98,000 EUR  82.00

      ARITHMETIC
        Price points = weight × lowest eligible price / price
        Other points = weight × average mark / maximum mark
        Marks are from Ana, in that order.
        ≈ marks a figure that's rounded for display. Bids are compared by exact values.

        Brightway Ltd, received 2027-01-05T10:00:00Z
          Price   40 × 98,000 / 100,000  =  39.20
          Method  60 × 9 / 10            =  54.00
          Total                          =  93.20

        Nordic, received 2027-01-05T10:00:00Z
          Price   40 × 98,000 / 98,000  =  40.00
          Method  60 × 7 / 10           =  42.00
          Total                         =  82.00

      REJECTED BIDS
        None.

      PUBLISHED RULES
        Deadline    2027-01-05T12:00:00Z
        Weight 40   Price, in EUR
        Weight 60   Method, out of 10
        Evaluators  Ana

      """)
  })
}

test "so is every other amount, in either file" with scenarios {
  with_tool(() => {
    plain = run_example()
    for amount in ["120000", "1000000"] { expect run_with_rules(amount, "\"00{amount}\"") == plain }
    for amount in ["104500.00", "250000"] {
      expect run_with_bids(amount, "\"00{amount}\"") == plain
    }
  })
}
