// How an answer is matched to the options of a `one_of`.
import json
import server/scenarios { CommandResult }
import ./running { example_bids, example_rules, printed, run_files, run_tender, with_tool }
import ./tenders { bid_from, marked, rules_for }

// Runs the example with the question "Standard", and the same answer in every bid. Both are JSON.
fn run_with_answer(option: Str, answer: Str) -> CommandResult {
  condition = `"conditions": {"Standard": {"one_of": [` + option + "]},"
  run_files(
    example_rules.replace(`"conditions": {`, condition),
    example_bids.replace(`"facts": {`, `"facts": {"Standard": ` + answer + ","),
  )
}

test "an answer that's made of digits is matched and quoted like any other" with scenarios {
  with_tool(() => {
    if each(true, false) {
      expect run_with_answer(`"9001 "`, `"9001"`).exit_code == 0
    } else {
      expect run_with_answer(`"9001"`, `"01234"`).stdout.contains(`be "9001", but is "01234"`)
    }
  })
}

table Letter | text: Str {
  zero       | "0"
  one        | "1"
  nine       | "9"
  point      | "."
  minus      | "-"
  letter     | "x"
}

type Letters = List<Letter> where 1 <= it.size <= 6

test "an answer meets the option that it spells, and is otherwise quoted as it was written" (
  letters: Letters,
  has_space_before: Bool,
  has_space_after: Bool,
  is_bare: Bool,
) with scenarios {
  answer = letters.map(letter => letter.text).join("")
  is_json_number = json.try_decode<F64>(answer) is not none
  written = if is_bare and is_json_number { answer } else { "\"{answer}\"" }
  option = "\"{" ".repeat(Int(has_space_before))}{answer}{" ".repeat(Int(has_space_after))}\""
  with_tool(() => {
    expect run_with_answer(option, written).exit_code == 0
    expect run_with_answer(`"other"`, written).stdout.contains(", but is \"{answer}\"\n")
  })
}

test "a number meets an option by its spelling, and not by its value" with scenarios {
  published =
    rules_for(:one_evaluator, [`"conditions": {"Standard": {"one_of": ["9001", "14001"]}}`])
  bids = [
    bid_from("Alder", "100000", [marked("8"), `"facts": {"Standard": 9001}`]),
    bid_from("Birch", "90000", [marked("7"), `"facts": {"Standard": "14001"}`]),
    bid_from("Cedar", "50000", [marked("9"), `"facts": {"Standard": 9001.0}`]),
    bid_from("Dogwood", "50000", [marked("9"), `"facts": {"Standard": 27001}`]),
  ]
  with_tool(() => {
    expect run_tender(published, bids) == printed(0, """
      Depot cleaning

      WINNER: Alder

      RANKING
        Place  Bidder        Price  Total
        1      Alder   100,000 EUR  84.00
        2      Birch    90,000 EUR  82.00

      ARITHMETIC
        Price points = weight × lowest eligible price / price
        Other points = weight × average mark / maximum mark
        Marks are from Ana, in that order.
        ≈ marks a figure that's rounded for display. Bids are compared by exact values.

        Alder, received 2027-01-05T10:00:00Z
          Price   40 × 90,000 / 100,000  =  36.00
          Method  60 × 8 / 10            =  48.00
          Total                          =  84.00

        Birch, received 2027-01-05T10:00:00Z
          Price   40 × 90,000 / 90,000  =  40.00
          Method  60 × 7 / 10           =  42.00
          Total                         =  82.00

      REJECTED BIDS
        Cedar, received 2027-01-05T10:00:00Z
          - Condition not met: Standard must be "9001" or "14001", but is "9001.0"
        Dogwood, received 2027-01-05T10:00:00Z
          - Condition not met: Standard must be "9001" or "14001", but is "27001"

      PUBLISHED RULES
        Deadline    2027-01-05T12:00:00Z
        Condition   Standard must be "9001" or "14001"
        Weight 40   Price, in EUR
        Weight 60   Method, out of 10
        Evaluators  Ana

      """)
  })
}
