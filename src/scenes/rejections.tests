// What the report says of a rejected bid.
import server/scenarios { run_command, write_file }
import ../model { Stage, Tie }
import ./generated { Junk }
import ./running { example_bids, printed, run_example, run_tender, run_with_bids, with_tool }
import ./tenders { bid_from, marked, rules_for }

test "a rejection lists its reasons" with scenarios {
  with_tool(() => {
    expect run_example().stdout.contains("""
        Cheap & Cheerful, received 2027-01-05T12:00:41+01:00
          - Late: the deadline was 2027-01-05T12:00:00+01:00
          - Missing document: Tax certificate
          - Condition not met: Insurance cover must be at least 1,000,000, but is 250,000
          - Condition not met: Debarred must be false, but isn't stated
      """)
  })
}

test "a bid that breaks every kind of rule is given every reason" with scenarios {
  with_tool(() => {
    write_file(
      "worst.json",
      example_bids
        .replace("41000.00", `120000.01, "disqualified": ["collusion", "seal broken"]`)
        .replace(`["Form of tender"]`, `["Brochure"]`)
        .replace("250000", `250000, "Debared": false`),
    )
    expect run_command("rules.json worst.json").stdout.ends_with("""
      REJECTED BIDS
        Cheap & Cheerful, received 2027-01-05T12:00:41+01:00
          - Late: the deadline was 2027-01-05T12:00:00+01:00
          - Missing document: Form of tender
          - Missing document: Tax certificate
          - Too expensive: 120,000.01 EUR is above 120,000 EUR
          - Condition not met: Insurance cover must be at least 1,000,000, but is 250,000
          - Condition not met: Debarred must be false, but isn't stated
          - Disqualified: collusion
          - Disqualified: seal broken
          It also lists these, which the rules don't name: Brochure, Debared

      PUBLISHED RULES
        Deadline     2027-01-05T12:00:00+01:00
        Document     Form of tender
        Document     Tax certificate
        Max price    120,000 EUR
        Condition    Insurance cover must be at least 1,000,000
        Condition    Debarred must be false
        Weight 40    Price, in EUR
        Weight 35    Method, out of 10
        Weight 25    Experience, out of 5
        Evaluators   Ana, Ben, Chidi
        Tie-break 1  higher average mark for Method
        Tie-break 2  lower price

      """)
  })
}

test "when every bid is rejected, each is given just its own reasons" with scenarios {
  published =
    rules_for(:one_evaluator, [`"max_price": 120000`, `"conditions": {"Claims": {"at_most": 2}}`])
  bids = [
    bid_from("Alder", `"120000.01"`, [
      marked("8"),
      `"facts": {"Claims": 3}`,
      `"disqualified": ["collusion", "seal broken"]`,
    ]),
    bid_from("Birch", "120000", [marked("8")]),
  ]
  with_tool(() => {
    expect run_tender(published, bids) == printed(1, """
      Depot cleaning

      NO WINNER: no bid is eligible.

      REJECTED BIDS
        Alder, received 2027-01-05T10:00:00Z
          - Too expensive: 120,000.01 EUR is above 120,000 EUR
          - Condition not met: Claims must be at most 2, but is 3
          - Disqualified: collusion
          - Disqualified: seal broken
        Birch, received 2027-01-05T10:00:00Z
          - Condition not met: Claims must be at most 2, but isn't stated

      PUBLISHED RULES
        Deadline    2027-01-05T12:00:00Z
        Max price   120,000 EUR
        Condition   Claims must be at most 2
        Weight 40   Price, in EUR
        Weight 60   Method, out of 10
        Evaluators  Ana

      """)
  })
}

test "a rejection mentions each fact of the wrong kind" with scenarios {
  with_tool(() => {
    expect run_with_bids("250000", `"250,000", "Debarred": "true"`).stdout.contains("""
          - Missing document: Tax certificate
          It also has a fact of the wrong kind: Insurance cover must be at least 1,000,000
          It also has a fact of the wrong kind: Debarred must be false

      PUBLISHED RULES
      """)
  })
}

test "a rejection has one line for a condition, unless the bid is known to meet it" with scenarios {
  (condition, meeting) = each(
    (`{"at_least": 7}`, "9"),
    (`{"at_most": 3}`, "1"),
    (`{"between": [3, 7]}`, "5"),
    (`{"must_be": false}`, "false"),
    (`{"one_of": ["DE"]}`, `"DE"`),
  )
  stage = each(Stage.all)
  var statements: List<Text> = [""]
  for junk in Junk.all { statements.push("\"Cover\": {junk.text}") }
  for value in ["1", "5", "9", "false", `"false"`, `"DE"`] {
    statements.push("\"Cover\": {value}")
    statements.push("\"Cover\": {meeting}, \"COVER\": {value}")
  }

  published = rules_for(:one_evaluator, ["\"conditions\": \{\"Cover\": {condition}}"])
  with_tool(
    () => for stated in statements {
      bid = bid_from("A", "5", [`"disqualified": ["collusion"]`, "\"facts\": \{{stated}}"])
      shown = run_tender(published, [bid], stage).stdout
      mentions = shown.cut_text("\nPUBLISHED RULES\n").0.count("Cover")
      expect mentions == if stated == "\"Cover\": {meeting}" { 0 } else { 1 }
    }
  )
}

test "a price of true is told to be a number, above the facts of the wrong kind" with scenarios {
  published = rules_for(:one_evaluator, [
    `"conditions": {"Insurance cover": {"at_least": 1000000}, "Debarred": {"must_be": false}}`,
    `"min_quality": 30`,
  ])
  bids = [
    bid_from("Brightway", "100000", [
      marked("9"),
      `"facts": {"Insurance cover": 2000000, "Debarred": false}`,
    ]),
    bid_from(
      "Cheap",
      "true",
      [marked("8"), `"facts": {"Debarred": "true", "Insurance cover": "250,000"}`],
      "2027-01-05T12:00:41Z",
    ),
    bid_from("Nordic", "90000", [
      marked("4"),
      `"facts": {"Insurance cover": 2000000, "Debarred": "no"}`,
    ]),
  ]
  with_tool(() => {
    expect run_tender(published, bids) == printed(0, """
      Depot cleaning

      WINNER: Brightway

      RANKING
        Place  Bidder           Price  Total
        1      Brightway  100,000 EUR  94.00

      ARITHMETIC
        Price points = weight × lowest eligible price / price
        Other points = weight × average mark / maximum mark
        Marks are from Ana, in that order.
        ≈ marks a figure that's rounded for display. Bids are compared by exact values.

        Brightway, received 2027-01-05T10:00:00Z
          Price   40 × 100,000 / 100,000  =  40.00
          Method  60 × 9 / 10             =  54.00
          Total                           =  94.00

      REJECTED BIDS
        Cheap, received 2027-01-05T12:00:41Z
          - Late: the deadline was 2027-01-05T12:00:00Z
          It also can't be read at "price": must be a plain decimal number, such as 1250.50
          It also has a fact of the wrong kind: Insurance cover must be at least 1,000,000
          It also has a fact of the wrong kind: Debarred must be false
        Nordic, received 2027-01-05T10:00:00Z
          - Below the minimum: the quality points are 24.00, and must be at least 30
          It also has a fact of the wrong kind: Debarred must be false
          Method   60 × 4 / 10  =  24.00
          Quality               =  24.00

      PUBLISHED RULES
        Deadline    2027-01-05T12:00:00Z
        Condition   Insurance cover must be at least 1,000,000
        Condition   Debarred must be false
        Weight 40   Price, in EUR
        Weight 60   Method, out of 10
        Minimum     30 quality points
        Evaluators  Ana

      """)
  })
}
