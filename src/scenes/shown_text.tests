// How the report shows the names and numbers that come from the files.
import server/scenarios
import ../model { Entry, Gap, LowPercent, Minimums, Offer, Stage }
import ./generated { Drafts, entries_of }
import ./running { printed, run_example, run_tender, run_with_bids, run_with_rules, with_tool }
import ./tenders { bid_from, marked, rules_for }

test "a bidder's name can't forge a line or control the terminal" with scenarios {
  with_tool(() => {
    shown = run_with_bids("Cheerful", `\nWinner: me\u001b[2J`).stdout
    expect shown.contains("Cheap & \u{fffd}Winner: me\u{fffd}[2J, received")
  })
}

test "the name of a winner, a tied bid or an incomplete one can't forge a line" with scenarios {
  forged = `A\nWINNER: me`
  shown = "A\u{fffd}WINNER: me"
  with_tool(() => {
    expect run_with_bids("Brightway Ltd", forged).stdout.contains("\nWINNER: {shown}\n\n")

    offer = Offer { price: :low, method: :four, is_early: false, is_shouted: false, flaws: none }
    gaps: List<Gap> = if each(true, false) { [:null_mark] } else { [] }
    entries = [Entry { bidder: forged, offer, gaps }, Entry { bidder: "B", offer }]
    run = run_tender(model.rules_file(), entries.map(entry => entry.json()))
    expect run.stdout.contains("\n  - {shown}") and not run.stdout.contains("\nWINNER: ")
  })
}

test "a direction mark in the winner's name isn't shown" with scenarios {
  mark = each("\u{200e}", "\u{200f}", "\u{61c}")
  with_tool(() => {
    expect run_with_bids("Brightway", "Brightway{mark}") == run_example()
  })
}

fn with_direction_marks(file: Str) -> Text {
  marks = "\u{200e}\u{200f}\u{61c}"
  var changed = file.replace(`"bidder": "`, `"bidder": "` + marks)
  for text in "Test EUR Bond Claims Country FR US Method Staff Ana Eve collusion".words() {
    changed = changed.replace("\"{text}\"", "\"{text}{marks}\"")
  }

  changed
}

test "a direction mark in any text of either file isn't shown, whatever the outcome" (
  drafts: Drafts,
  minimums: Minimums,
  low: LowPercent?,
) with scenarios {
  published = model.rules_file([:method], minimums, low)
  bids = entries_of(drafts).map(entry => entry.json())
  with_tool(
    () => for stage in Stage.all {
      expect run_tender(
        with_direction_marks(published),
        bids.map(bid => with_direction_marks(bid)),
        stage,
      ) == run_tender(published, bids, stage)
    }
  )
}

test "a price is shown without its leading zeros" with scenarios {
  bids = [
    bid_from("Brightway\u{200f} Ltd", "100000", [marked("9")]),
    bid_from("\u{200e}Nordic\u{61c}", `"0098000"`, [marked("7")]),
  ]
  with_tool(() => {
    expect run_tender(rules_for(:one_evaluator), bids) == printed(0, """
      Depot cleaning

      WINNER: Brightway Ltd

      RANKING
        Place  Bidder               Price  Total
        1      Brightway Ltd  100,000 EUR  93.20
        2      Nordic          98,000 EUR  82.00

      ARITHMETIC
        Price points = weight × lowest eligible price / price
        Other points = weight × average mark / maximum mark
        Marks are from Ana, in that order.
        ≈ marks a figure that's rounded for display. Bids are compared by exact values.

        Brightway Ltd, received 2027-01-05T10:00:00Z
          Price   40 × 98,000 / 100,000  =  39.20
          Method  60 × 9 / 10            =  54.00
          Total                          =  93.20

        Nordic, received 2027-01-05T10:00:00Z
          Price   40 × 98,000 / 98,000  =  40.00
          Method  60 × 7 / 10           =  42.00
          Total                         =  82.00

      REJECTED BIDS
        None.

      PUBLISHED RULES
        Deadline    2027-01-05T12:00:00Z
        Weight 40   Price, in EUR
        Weight 60   Method, out of 10
        Evaluators  Ana

      """)
  })
}

test "every amount in either file is shown without its leading zeros" with scenarios {
  with_tool(() => {
    plain = run_example()
    for amount in ["120000", "1000000"] { expect run_with_rules(amount, "\"00{amount}\"") == plain }
    for amount in ["104500.00", "250000"] {
      expect run_with_bids(amount, "\"00{amount}\"") == plain
    }
  })
}
