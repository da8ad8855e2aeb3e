// Eligibility conditions. The rules set a Condition on a named fact, and each bid states its Facts.
import json { Json }
import ./number { Number }

// An `unknown` fact was stated, but it can't be read or it's given twice. Its bid has a Slip that
// says which.
pub type Fact = yes_or_no(Bool) | number(Number) | text(Text) | unknown

pub Fact is StandIn {
  rejection = "must be true, false, a text or a plain decimal number"

  fn stand_in(self) -> json.RawJson {
    match self {
      :yes_or_no(answer) => json.encode_raw(answer)
      :number(n) => json.encode_raw(n)
      :text(text) => json.encode_raw(text)
      :unknown => json.encode_raw<Text?>(none)
    }
  }

  // As for a price or a mark, quotes around a number make no difference.
  fn from_stand_in(take raw: json.RawJson) -> Fact? {
    if json.try_decode<Bool>(raw.text()) is some(answer) { return :yes_or_no(answer) }
    if json.try_decode<Number>(raw.text()) is some(n) { return :number(n) }
    :text(try json.try_decode<Text>(raw.text()))
  }
}

pub type Options = List<Text> where it.size > 0, "needs at least one option"

pub type Condition =
  | at_least(Number)
  | at_most(Number)
  | between(Number, Number)
  | must_be(Bool)
  | one_of(Options)

pub Condition is Json

// A fact is `unclear` if it can't be judged, because it's either `unknown` or of the wrong kind,
// such as "ten" for a number. It neither rejects the bid nor lets it be ranked.
pub type Verdict = met | unmet | unclear

spec fn is_at_most(a: Number, b: Number) -> Bool { not b.value.exact().is_below(a.value.exact()) }

pub spec fn is_met(condition: Condition, fact: Fact?) -> Bool {
  stated = fact else return false
  match condition {
    :at_least(low) => stated is :number(n) and is_at_most(low, n)
    :at_most(high) => stated is :number(n) and is_at_most(n, high)
    :between(low, high) => stated is :number(n) and is_at_most(low, n) and is_at_most(n, high)
    :must_be(wanted) => stated is :yes_or_no(answer) and answer == wanted
    :one_of(options) => stated is :text(text) and options.has(text)
  }
}

pub spec fn is_unclear(condition: Condition, fact: Fact?) -> Bool {
  stated = fact else return false
  match condition {
    :at_least(_) | :at_most(_) | :between(_, _) => stated is not :number(_)
    :must_be(_) => stated is not :yes_or_no(_)
    :one_of(_) => stated is not :text(_)
  }
}

pub spec fn is_unmet(condition: Condition, fact: Fact?) -> Bool {
  not is_met(condition, fact) and not is_unclear(condition, fact)
}

// A number that answers a `one_of` gets here as a text, since `Vocabulary.matched` makes it one.
pub fn Condition.judge(self, fact: Fact?) -> Verdict {
  claim (result == :met) == is_met(self, fact)
  claim (result == :unclear) == is_unclear(self, fact)

  stated = fact else return :unmet
  holds = match (self, stated) {
    (:at_least(low), :number(n)) => n.value.compare(low.value) >= 0
    (:at_most(high), :number(n)) => n.value.compare(high.value) <= 0
    (:between(low, high), :number(n)) =>
      n.value.compare(low.value) >= 0 and n.value.compare(high.value) <= 0
    (:must_be(wanted), :yes_or_no(answer)) => answer == wanted
    (:one_of(options), :text(text)) => options.has(text)
    else => return :unclear
  }

  if holds { :met } else { :unmet }
}

// Returns the words that follow "must be".
pub fn Condition.describe(self) -> Text {
  match self {
    :at_least(low) => "at least {low.with_commas()}"
    :at_most(high) => "at most {high.with_commas()}"
    :between(low, high) => "from {low.with_commas()} to {high.with_commas()}"
    :must_be(wanted) => "{wanted}"
    :one_of(options) => options.map(option => "\"{option}\"").join(" or ")
  }
}

pub fn Fact.describe(self) -> Text {
  match self {
    :yes_or_no(answer) => "{answer}"
    :number(n) => n.with_commas()
    :text(text) => "\"{text}\""
    :unknown => "unknown"
  }
}
