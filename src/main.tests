// These tests run the real main on a simulated machine.
import server/scenarios { run_command, start_command, write_file }
import ./model { Entry, Gap, LowPercent, Minimums, Offer, Stage }
import ./scenes/generated { Drafts, entries_of }
import ./scenes/running {
  example_bids, example_rules, printed, refusal, run_example, run_files, run_tender, run_with_bids,
  run_with_rules, with_tool,
}
import ./scenes/tenders { bid_from, marked, rules_for }

test "the rules are shown" with scenarios {
  with_tool(() => {
    expect run_example().stdout.contains("Weight 35    Method, out of 10\n")
  })
}

test "one evaluator's mark is shown without an average" with scenarios {
  with_tool(() => {
    published = example_rules.replace(`, "Ben", "Chidi"`, "")
    only = bid_from("A", "5", [
      `"documents": ["Form of tender", "Tax certificate"]`,
      `"facts": {"Insurance cover": 1000000, "Debarred": false}`,
      marked("9", "0"),
    ])
    expect run_tender(published, [only]).stdout.contains("""
          Price       40 × 5 / 5   =  40.00
          Method      35 × 9 / 10  =  31.50
          Experience  25 × 0 / 5   =   0.00
          Total                    =  71.50
      """)
  })
}

test "the arithmetic is shown, and uses the lowest eligible price" with scenarios {
  with_tool(() => {
    expect run_example().stdout.contains("""
        Brightway Ltd, received 2027-01-04T16:20:00+01:00
          Price       40 × 98,000.00 / 104,500.00  ≈  37.51
          Method      35 × (9 + 8 + 8.5) / 3 / 10  =  29.75
          Experience  25 × (4 + 5 + 4) / 3 / 5     ≈  21.67
          Total                                    ≈  88.93

      """)
  })
}

test "the winner is named above the ranking" with scenarios {
  with_tool(() => {
    run = run_example()
    expect run.exit_code == 0
    expect run.stdout.contains("""
      WINNER: Brightway Ltd

      RANKING
        Place  Bidder                    Price  Total
        1      Brightway Ltd    104,500.00 EUR  88.93
        2      Nordic Facility   98,000.00 EUR  85.67

      """)
  })
}

test "totals that would look alike are shown with more places" with scenarios {
  bids = [bid_from("B0", "1000000.01"), bid_from("B1", "1000000.00")]
  with_tool(() => {
    expect run_tender(rules_for(:price_only, currency: "USD"), bids).stdout.contains("""
      WINNER: B1

      RANKING
        Place  Bidder             Price       Total
        1      B1      1,000,000.00 USD  100.000000
        2      B0      1,000,000.01 USD   99.999999

      """)
  })
}

test "a tie for first place names no winner" with scenarios {
  bids = [bid_from("B0", "50"), bid_from("B1", "150"), bid_from("B2", "50")]
  with_tool(() => {
    run = run_tender(rules_for(:price_only, currency: "USD"), bids)
    expect run.exit_code == 1
    expect run.stdout.contains("""
      NO WINNER: first place is a tie between these bids.
        - B0
        - B2

      RANKING
        Place    Bidder    Price   Total
        1 (tie)  B0       50 USD  100.00
        1 (tie)  B2       50 USD  100.00
        3        B1      150 USD   33.33

      EXACTLY EQUAL TOTALS
        B0 ties with B2: no published rule separates them

      """)
  })
}

test "the report says which tie-break decided" with scenarios {
  with_tool(() => {
    // Brightway is then 5 points behind on price, and 3.5 + 1.5 ahead on marks.
    run = run_files(
      example_rules,
      example_bids
        .replace("104500.00", "112000")
        .replace(`"Ana": 9,`, `"Ana": 8.5,`)
        .replace(`"Ben": 5,`, `"Ben": 4.9,`),
    )
    expect run.exit_code == 0 and run.stdout.contains("WINNER: Brightway Ltd\n")
    expect run.stdout.contains(
      "Brightway Ltd is ahead of Nordic Facility by tie-break 1: higher average mark for Method\n"
    )
  })
}

test "a missing mark is reported, and no winner is named" with scenarios {
  with_tool(() => {
    run = run_with_bids(`, "Chidi": 8.5`, each("", `, "Chidi": null`))
    expect run.exit_code == 1
    expect run.stdout.starts_with("""
      Cleaning of the bus depot, 2027

      NO WINNER YET: nothing is scored until these are put right.
        - Brightway Ltd: no mark for Method from Chidi

      ELIGIBLE BIDS
        Brightway Ltd, received 2027-01-04T16:20:00+01:00
        Nordic Facility, received 2027-01-05T11:58:00+01:00

      REJECTED BIDS
      """)
  })
}

test "there may be no bids, or no eligible ones" with scenarios {
  with_tool(() => {
    run = if each(true, false) {
      run_with_bids(example_bids, "[]")
    } else {
      run_with_rules("2027-01-05", "2026-01-05")
    }

    expect run.exit_code == 1 and run.stdout.contains("NO WINNER: no bid is eligible.")
  })
}

test "a bidder's name can't forge a line or control the terminal" with scenarios {
  with_tool(() => {
    shown = run_with_bids("Cheerful", `\nWinner: me\u001b[2J`).stdout
    expect shown.contains("Cheap & \u{fffd}Winner: me\u{fffd}[2J, received")
  })
}

test "nor can the name of a winner, a tied bid or an incomplete one" with scenarios {
  forged = `A\nWINNER: me`
  shown = "A\u{fffd}WINNER: me"
  with_tool(() => {
    expect run_with_bids("Brightway Ltd", forged).stdout.contains("\nWINNER: {shown}\n\n")

    offer = Offer { price: :low, method: :four, is_early: false, is_shouted: false, flaws: none }
    gaps: List<Gap> = if each(true, false) { [:null_mark] } else { [] }
    entries = [Entry { bidder: forged, offer, gaps }, Entry { bidder: "B", offer }]
    run = run_tender(model.rules_file(), entries.map(entry => entry.json()))
    expect run.stdout.contains("\n  - {shown}") and not run.stdout.contains("\nWINNER: ")
  })
}

test "a damaged file gives a report or a message, and never a crash" (
  in_rules: Bool,
  position: u16,
  new_byte: u8?,
) with scenarios {
  var content = copy (if in_rules { example_rules } else { example_bids }).bytes
  index = Int(position) % content.size
  if new_byte is some(byte) { content[index] = byte } else { _ = content.remove(index) }
  with_tool(() => {
    write_file(if in_rules { "rules.json" } else { "bids.json" }, content)
    run = run_example()
    if run.exit_code == 2 {
      expect run.stdout == "" and run.stderr.starts_with("sealed-bids: ")
    } else {
      expect run.stderr == ""
        and run.exit_code == if run.stdout.contains("\nWINNER: ") { 0 } else { 1 }
    }
  })
}

test "a missing file, and help" with scenarios {
  with_tool(() => {
    expect run_command("rules.json x") == refusal("x: no such file or folder")
    expect run_command("--help").stdout.contains("usage")
    expect run_command("--help").stdout.contains("--quality")
  })
}

test "a reader that goes away ends the tool with 141" with scenarios {
  with_tool(() => {
    process = start_command("rules.json bids.json")
    process.close_output()
    expect process.wait_for_exit(1m) == 141
  })
}

test "a direction mark in the winner's name isn't shown" with scenarios {
  mark = each("\u{200e}", "\u{200f}", "\u{61c}")
  with_tool(() => {
    expect run_with_bids("Brightway", "Brightway{mark}") == run_example()
  })
}

test "nor is one in any text of either file, whatever the outcome" (
  drafts: Drafts,
  minimums: Minimums,
  low: LowPercent?,
) with scenarios {
  published = model.rules_file([:method], minimums, low)
  bids = entries_of(drafts).map(entry => entry.json())
  with_tool(
    () => for stage in Stage.all {
      expect run_tender(
        with_direction_marks(published),
        bids.map(bid => with_direction_marks(bid)),
        stage,
      ) == run_tender(published, bids, stage)
    }
  )
}

fn with_direction_marks(file: Str) -> Text {
  marks = "\u{200e}\u{200f}\u{61c}"
  var changed = file.replace(`"bidder": "`, `"bidder": "` + marks)
  for text in "Test EUR Bond Claims Country FR US Method Staff Ana Eve collusion".words() {
    changed = changed.replace("\"{text}\"", "\"{text}{marks}\"")
  }

  changed
}

test "a price is shown without its leading zeros" with scenarios {
  bids = [
    bid_from("Brightway\u{200f} Ltd", "100000", [marked("9")]),
    bid_from("\u{200e}Nordic\u{61c}", `"0098000"`, [marked("7")]),
  ]
  with_tool(() => {
    expect run_tender(rules_for(:one_evaluator), bids) == printed(0, """
      Depot cleaning

      WINNER: Brightway Ltd

      RANKING
        Place  Bidder               Price  Total
        1      Brightway Ltd  100,000 EUR  93.20
        2      Nordic          98,000 EUR  82.00

      ARITHMETIC
        Price points = weight × lowest eligible price / price
        Other points = weight × average mark / maximum mark
        Marks are from Ana, in that order.
        ≈ marks a figure that's rounded for display. Bids are compared by exact values.

        Brightway Ltd, received 2027-01-05T10:00:00Z
          Price   40 × 98,000 / 100,000  =  39.20
          Method  60 × 9 / 10            =  54.00
          Total                          =  93.20

        Nordic, received 2027-01-05T10:00:00Z
          Price   40 × 98,000 / 98,000  =  40.00
          Method  60 × 7 / 10           =  42.00
          Total                         =  82.00

      REJECTED BIDS
        None.

      PUBLISHED RULES
        Deadline    2027-01-05T12:00:00Z
        Weight 40   Price, in EUR
        Weight 60   Method, out of 10
        Evaluators  Ana

      """)
  })
}

test "so is every other amount, in either file" with scenarios {
  with_tool(() => {
    plain = run_example()
    for amount in ["120000", "1000000"] { expect run_with_rules(amount, "\"00{amount}\"") == plain }
    for amount in ["104500.00", "250000"] {
      expect run_with_bids(amount, "\"00{amount}\"") == plain
    }
  })
}
