// How an answer is matched to the options of a `one_of`.
import json
import server/scenarios { CommandResult }
import ./running { example_bids, example_rules, run_files, with_tool }

// Runs the example with the question "Standard", and the same answer in every bid. Both are JSON.
fn run_with_answer(option: Str, answer: Str) -> CommandResult {
  condition = `"conditions": {"Standard": {"one_of": [` + option + "]},"
  run_files(
    example_rules.replace(`"conditions": {`, condition),
    example_bids.replace(`"facts": {`, `"facts": {"Standard": ` + answer + ","),
  )
}

test "an answer that's made of digits is matched and quoted like any other" with scenarios {
  with_tool(() => {
    if each(true, false) {
      expect run_with_answer(`"9001 "`, `"9001"`).exit_code == 0
    } else {
      expect run_with_answer(`"9001"`, `"01234"`).stdout.contains(`be "9001", but is "01234"`)
    }
  })
}

table Letter | text: Str {
  zero       | "0"
  one        | "1"
  nine       | "9"
  point      | "."
  minus      | "-"
  letter     | "x"
}

type Letters = List<Letter> where 1 <= it.size <= 6

test "an answer meets the option that it spells, and is otherwise quoted as it was written" (
  letters: Letters,
  has_space_before: Bool,
  has_space_after: Bool,
  is_bare: Bool,
) with scenarios {
  answer = letters.map(letter => letter.text).join("")
  is_json_number = json.try_decode<F64>(answer) is not none
  written = if is_bare and is_json_number { answer } else { "\"{answer}\"" }
  option = "\"{" ".repeat(Int(has_space_before))}{answer}{" ".repeat(Int(has_space_after))}\""
  with_tool(() => {
    expect run_with_answer(option, written).exit_code == 0
    expect run_with_answer(`"other"`, written).stdout.contains(", but is \"{answer}\"\n")
  })
}
