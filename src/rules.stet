// The rules that were published before bidding, and how they're read.
import json { Json }
import time
import ./conditions { Condition }
import ./fraction { Fraction }
import ./json_errors
import ./names
import ./number { Number }

pub type Name = Text where not it.is_blank(), "can't be blank"
pub type Positive = Number where it.value.is_positive(), "must be above zero"
pub type Weight = Number where not it.value.is_negative(), "can't be negative"
pub type Percent = Number where it.is_from_zero_to(Fraction.of(100)), "must be from 0 to 100"

// This keeps its offset from UTC, so that the report can give every time in the tender's own.
pub data Deadline { at: time.Timestamp, offset: time.Offset }

pub Deadline is Shown, FromText {
  misfit = "must be a time with its offset, such as 2027-01-05T12:00:00+01:00"

  fn text(self) -> Text { @at.format_with_offset(@offset) }

  fn read(text: Str) -> Deadline? {
    (at, offset) = time.Timestamp.parse_zoned(text) catch _ { return none }
    Deadline { at, offset }
  }
}

// Something other than price that the evaluators mark, from 0 to `max_mark`.
pub data Criterion {
  name: Name,
  weight: Weight,
  max_mark: Positive,
  min_mark: Number? = none,  // The least average mark that passes.
}

// Separates bids whose totals are exactly equal. `higher_mark` names a criterion.
pub type TieBreak = lower_price | higher_mark(Name) | earlier_receipt

pub data Rules {
  title: Name,
  currency: Name,
  deadline: Deadline,
  required_documents: List<Name> = [],
  max_price: Positive?,
  conditions: Map<Name, Condition> = Map(),  // By the name of the fact that each is about.
  low_price_percent: Percent? = none,        // A price further below the others' needs explaining.
  price_weight: Weight,
  criteria: List<Criterion> = [],
  min_quality: Number? = none,  // The least that the criteria's points may add up to.
  evaluators: List<Name> = [],
  tie_breaks: List<TieBreak> = [],  // Each is only used if those before it leave a tie.
} where evaluators.size > 0 or criteria.size == 0, "the criteria need at least one evaluator"

pub Rules is Json

// Rules that can be read, but not applied.
pub data Mistake { message: Text }

pub fn read(source: [u8]) -> Rules {
  rules = json.decode_strict<Rules>(source) catch e { fail with_advice(e) }
  check_weights(rules)
  check_distinct("required_documents", rules.required_documents)
  check_ranges(rules)
  check_tie_breaks(rules)
  check_distinct("conditions", rules.conditions.keys())
  check_distinct("criteria", rules.criteria.map(criterion => criterion.name))
  check_distinct("evaluators", rules.evaluators)
  check_minimums(rules)
  rules
}

fn with_advice(take e: json.Error) -> json.Error {
  if e.path.starts_with("conditions.") and json_errors.is_second_case(e) {
    e.reason = "must stand alone: a condition has one test, and a range is written with between"
  }

  e
}

// A sum of weights is shown to as many places as the longest of them has.
type WeightSum { value: Fraction, places: Size }

fn WeightSum.plus(self, weight: Weight) -> WeightSum {
  WeightSum { value: @value.add(weight.value), places: max(@places, weight.places()) }
}

fn WeightSum.describe(self) -> Text { @value.rounded(@places) }

fn weight_of_criteria(rules: Rules) -> WeightSum {
  var sum = WeightSum { value: Fraction.of(0), places: 0 }
  for criterion in rules.criteria { sum = sum.plus(criterion.weight) }
  sum
}

fn check_weights(rules: Rules) {
  total = weight_of_criteria(rules).plus(rules.price_weight)
  if total.value.compare(Fraction.of(100)) != 0 {
    fail Mistake { message: "the weights add up to {total.describe()}, and not to 100" }
  }
}

fn check_ranges(rules: Rules) {
  for name, condition in rules.conditions {
    if condition is :between(low, high) and low.value.compare(high.value) > 0 {
      fail Mistake { message: "conditions: \"{name}\" can't be {condition.describe()}" }
    }
  }
}

fn check_minimums(rules: Rules) {
  for criterion in rules.criteria {
    if criterion.min_mark is some(least) and not least.is_from_zero_to(criterion.max_mark.value) {
      fail Mistake {
        message: "criteria: min_mark for \"{criterion.name}\" must be from 0 to {criterion.max_mark}",
      }
    }
  }

  most = weight_of_criteria(rules)
  if rules.min_quality is some(least) and not least.is_from_zero_to(most.value) {
    fail Mistake {
      message: "min_quality must be from 0 to {most.describe()}, "
        + "the sum of the criteria's weights",
    }
  }
}

fn check_tie_breaks(rules: Rules) {
  for tie_break in rules.tie_breaks {
    if tie_break is :higher_mark(name)
        and not rules.criteria.any(criterion => criterion.name == name) {
      fail Mistake { message: "tie_breaks: \"{name}\" isn't one of the criteria" }
    }
  }
}

fn check_distinct(field: Str, listed: [Name]) {
  var seen = Set<Text>()
  for name in listed {
    if not seen.add(names.key(name)) {
      fail Mistake { message: "{field}: \"{name}\" is listed twice" }
    }
  }
}
