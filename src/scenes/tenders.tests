// Helpers that write small tenders as JSON. Their prices, marks and fields are JSON too.
import server/scenarios { CommandResult }

const method = `"criteria": [{"name": "Method", "weight": 60, "max_mark": 10}]`

const method_and_experience =
  `"criteria": [{"name": "Method", "weight": 35, "max_mark": 10, "min_mark": 6}, `
    + `{"name": "Experience", "weight": 25, "max_mark": 5}]`

// The tenders that the scenes vary.
pub type Tender = price_only | one_evaluator | two_evaluators | with_minimums

fn Tender.scoring_fields(self) -> List<Str> {
  match self {
    :price_only => [`"price_weight": 100`]
    :one_evaluator => [`"price_weight": 40`, method, `"evaluators": ["Ana"]`]
    :two_evaluators => [`"price_weight": 40`, method, `"evaluators": ["Ana", "Ben"]`]
    :with_minimums => [
      `"max_price": 120000`,
      `"price_weight": 40`,
      method_and_experience,
      `"min_quality": 36`,
      `"evaluators": ["Ana", "Ben", "Chidi"]`,
    ]
  }
}

fn more_fields(fields: [Str]) -> Text { fields.map(field => ", {field}").join("") }

// Returns the tender's rules, on one line, with any other fields after its own.
pub fn rules_for(tender: Tender, fields: [Str] = [], currency: Str = "EUR") -> Text {
  title = if tender is :price_only { "Road salt" } else { "Depot cleaning" }
  "\{\"title\": \"{title}\", \"currency\": \"{currency}\", \"deadline\": \"2027-01-05T12:00:00Z\""
    + "{more_fields(tender.scoring_fields())}{more_fields(fields)}}"
}

// Returns what a run of the tender `with_minimums` gives, which always ends with its rules.
pub fn report_with_minimums(exit_code: Int, above_the_rules: Str) -> CommandResult {
  published = """

    PUBLISHED RULES
      Deadline    2027-01-05T12:00:00Z
      Max price   120,000 EUR
      Weight 40   Price, in EUR
      Weight 35   Method, out of 10
      Weight 25   Experience, out of 5
      Minimum     average mark of 6 for Method
      Minimum     36 quality points
      Evaluators  Ana, Ben, Chidi

    """
  CommandResult { exit_code, stdout: above_the_rules + published }
}

pub const just_late = "2027-01-05T12:00:01Z"

pub fn bid_from(
  bidder: Str,
  price: Str?,
  fields: [Str] = [],
  received: Str = "2027-01-05T10:00:00Z",
) -> Text {
  price_field = if price is some(amount) { ", \"price\": {amount}" } else { "" }
  "\{\"bidder\": \"{bidder}\", \"received\": \"{received}\"{price_field}{more_fields(fields)}}"
}

// Returns a bid's field of marks. "9 8" is a 9 from Ana and an 8 from Ben, and a third is Chidi's.
pub fn marked(for_method: Str, for_experience: Str? = none) -> Text {
  var criteria = "\"Method\": {by_evaluator(for_method)}"
  if for_experience is some(marks) { criteria.add(", \"Experience\": {by_evaluator(marks)}") }
  "\"marks\": \{{criteria}}"
}

fn by_evaluator(marks: Str) -> Text {
  evaluators = ["Ana", "Ben", "Chidi"]
  var fields = List<Text>()
  for at, mark in marks.words().list() { fields.push("\"{evaluators[at]}\": {mark}") }
  "\{{fields.join(", ")}}"
}
