// Works out points by the published formula, and keeps each step for the report. Only eligible bids
// get a Score. Any bid that has all its marks has a Quality, which also serves the minimums, the
// quality stage and the working of a bid that falls short.
import ./bids { Bid }
import ./fraction { Fraction, Ratio, sum_of, whole }
import ./number { Number }
import ./rules { Criterion, Name, Rules, TieBreak }

pub data CriterionScore { marks: List<Number>, points: Fraction }

// What a bid earns by its marks alone. The criteria are in the order of the rules.
pub data Quality { criteria: List<CriterionScore>, points: Fraction }

pub data Score {
  bid: Bid,
  price: Number,
  lowest_price: Number,
  price_points: Fraction,
  quality: Quality,
  total: Fraction,
  merits: List<Fraction>,  // One for each tie-break, where more is better.
}

// Only prices and marks that are there are scored, so the 0 is never used.
pub spec fn value_of(number: Number?) -> Ratio {
  if number is some(given) { given.value.exact() } else { whole(0) }
}

pub spec fn average_mark(rules: Rules, bid: Bid, criterion: Name) -> Ratio {
  sum_of(rules.evaluators.map(evaluator => value_of(bid.mark(criterion, evaluator))))
    .over(whole(rules.evaluators.size))
}

spec fn points_for(rules: Rules, bid: Bid, criterion: Criterion) -> Ratio {
  criterion.weight.value.exact()
    .times(average_mark(rules, bid, criterion.name))
    .over(criterion.max_mark.value.exact())
}

pub spec fn quality_for(rules: Rules, bid: Bid) -> Ratio {
  sum_of(rules.criteria.map(criterion => points_for(rules, bid, criterion)))
}

spec fn price_points_for(rules: Rules, bid: Bid, lowest_price: Number) -> Ratio {
  rules.price_weight.value.exact().times(lowest_price.value.exact()).over(value_of(bid.price))
}

// The published formula.
pub spec fn total_for(rules: Rules, bid: Bid, lowest_price: Number) -> Ratio {
  price_points_for(rules, bid, lowest_price).plus(quality_for(rules, bid))
}

// These are the bid's own marks, one from each evaluator, in the order of the rules.
spec fn are_marks_for(marks: [Number], rules: Rules, bid: Bid, criterion: Name) -> Bool {
  marks.size == rules.evaluators.size and every at, evaluator in rules.evaluators {
    bid.mark(criterion, evaluator) == some(marks[at])
  }
}

spec fn is_quality_of(quality: Quality, rules: Rules, bid: Bid) -> Bool {
  quality.points.exact() == quality_for(rules, bid)
    and quality.criteria.size == rules.criteria.size
    and every at, criterion in rules.criteria {
      are_marks_for(quality.criteria[at].marks, rules, bid, criterion.name)
        and quality.criteria[at].points.exact() == points_for(rules, bid, criterion)
    }
}

// Each step that the report prints on the way to the total is the formula's.
spec fn has_right_workings(score: Score, rules: Rules) -> Bool {
  score.bid.price == some(score.price)
    and score.price_points.exact() == price_points_for(rules, score.bid, score.lowest_price)
    and is_quality_of(score.quality, rules, score.bid)
}

spec fn merit_for(rules: Rules, bid: Bid, tie_break: TieBreak) -> Ratio {
  match tie_break {
    :lower_price => whole(-1).times(value_of(bid.price))
    :higher_mark(criterion) => average_mark(rules, bid, criterion)
    :earlier_receipt =>
      whole(-(bid.received.to_parts().0 * 1_000_000_000 + bid.received.to_parts().1))
  }
}

spec fn has_right_merits(score: Score, rules: Rules) -> Bool {
  score.merits.size == rules.tie_breaks.size and every at, tie_break in rules.tie_breaks {
    score.merits[at].exact() == merit_for(rules, score.bid, tie_break)
  }
}

pub spec fn is_lowest(price: Number, bids: [Bid]) -> Bool {
  (any bid in bids { bid.price == some(price) })
    and every bid in bids { not value_of(bid.price).is_below(price.value.exact()) }
}

pub spec fn is_right(score: Score, rules: Rules, eligible: [Bid]) -> Bool {
  is_lowest(score.lowest_price, eligible)
    and score.total.exact() == total_for(rules, score.bid, score.lowest_price)
    and has_right_workings(score, rules)
    and has_right_merits(score, rules)
}

// A score is just as right without the rule for low prices.
pub proof fn low_price_rule_is_no_part_of_a_score(score: Score, rules: Rules, eligible: [Bid]) {
  require is_right(score, rules, eligible)
  claim is_right(score, Rules { ..rules, low_price_percent: none }, eligible)
}

// No price earns more than the price's weight, and the cheapest earns all of it.
pub proof fn price_points_are_fair(score: Score, rules: Rules, eligible: [Bid]) {
  require is_right(score, rules, eligible),
    eligible.has(score.bid),
    score.price.value.exact().top > 0
  claim not rules.price_weight.value.exact().is_below(score.price_points.exact())
  claim if every other in eligible {
    not value_of(other.price).is_below(value_of(score.bid.price))
  } {
    not score.price_points.exact().is_below(rules.price_weight.value.exact())
  }

  share_of_weight(
    rules.price_weight.value.exact(),
    score.lowest_price.value.exact(),
    score.price.value.exact(),
  )
}

proof fn share_of_weight(weight: Ratio, lowest: Ratio, price: Ratio) {
  require weight.top >= 0, weight.bottom > 0
  claim price.is_below(lowest) or not weight.is_below(weight.times(lowest).over(price))
  claim lowest.is_below(price) or not weight.times(lowest).over(price).is_below(weight)
}

// The bids have to be free of obstacles.
pub fn score_all(rules: Rules, eligible: [Bid]) -> List<Score> {
  require eligible.size > 0
  claim identical(result.map(score => score.bid), eligible)
  claim every score in result { is_right(score, rules, eligible) }

  lowest = find_lowest_price(eligible)
  eligible.map(bid => score_bid(rules, bid, lowest))
}

pub fn price_of(bid: Bid) -> Number { bid.price else panic("a bid with no price isn't scored") }

fn find_lowest_price(eligible: [Bid]) -> Number {
  require eligible.size > 0
  claim is_lowest(result, eligible)

  var lowest = price_of(eligible[0])
  for at, bid in eligible {
    invariant every other in eligible[..at] {
      not value_of(other.price).is_below(lowest.value.exact())
    }

    price = price_of(bid)
    if price.value.compare(lowest.value) < 0 { lowest = price }
  }

  lowest
}

fn score_bid(rules: Rules, bid: Bid, lowest_price: Number) -> Score {
  claim identical(result.bid, bid) and result.lowest_price == lowest_price
  claim result.total.exact() == total_for(rules, bid, lowest_price)
  claim has_right_workings(result, rules)
  claim has_right_merits(result, rules)

  price = price_of(bid)
  price_points = rules.price_weight.value.mul(lowest_price.value).div(price.value)
  quality = score_quality(rules, bid)
  total = price_points.add(quality.points)
  merits = rules.tie_breaks.map(tie_break => measure(rules, bid, tie_break))
  Score { bid, price, lowest_price, price_points, quality, total, merits }
}

// The bid needs all its marks, but needn't have a price or be eligible.
pub fn score_quality(rules: Rules, bid: Bid) -> Quality {
  claim is_quality_of(result, rules, bid)

  criteria = rules.criteria.map(criterion => score_criterion(rules, bid, criterion))
  points = fraction.sum(criteria.map(score => score.points))
  Quality { criteria, points }
}

fn score_criterion(rules: Rules, bid: Bid, criterion: Criterion) -> CriterionScore {
  claim are_marks_for(result.marks, rules, bid, criterion.name)
  claim result.points.exact() == points_for(rules, bid, criterion)

  (marks, average) = marks_and_average(rules, bid, criterion.name)
  CriterionScore {
    marks,
    points: criterion.weight.value.mul(average).div(criterion.max_mark.value),
  }
}

pub fn marks_and_average(rules: Rules, bid: Bid, criterion: Name) -> (List<Number>, Fraction) {
  claim are_marks_for(result.0, rules, bid, criterion)
  claim result.1.exact() == average_mark(rules, bid, criterion)

  marks = rules.evaluators.map(evaluator => {
    bid.mark(criterion, evaluator) else panic("a bid that lacks a mark isn't scored")
  })

  average = fraction.sum(marks.map(mark => mark.value)).div(Fraction.of(marks.size))
  (marks, average)
}

fn measure(rules: Rules, bid: Bid, tie_break: TieBreak) -> Fraction {
  claim result.exact() == merit_for(rules, bid, tie_break)

  match tie_break {
    :lower_price => Fraction.of(-1).mul(price_of(bid).value)
    :higher_mark(criterion) => marks_and_average(rules, bid, criterion).1
    :earlier_receipt => {
      (seconds, nanoseconds) = bid.received.to_parts()
      Fraction.of(seconds).mul(Fraction.of(-1_000_000_000)).add(Fraction.of(-nanoseconds))
    }
  }
}
