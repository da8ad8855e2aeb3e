// Judges a bid's marks against the published minimums.
import ./bids { Bid }
import ./marking { are_marks_in_order }
import ./rules { Criterion, Rules }
import ./scoring { average_mark, quality_for }

pub type Shortfall = low_mark(Criterion) | low_quality

pub spec fn is_mark_low(rules: Rules, bid: Bid, criterion: Criterion) -> Bool {
  criterion.min_mark is some(least)
    and average_mark(rules, bid, criterion.name).is_below(least.value.exact())
}

pub spec fn is_quality_low(rules: Rules, bid: Bid) -> Bool {
  rules.min_quality is some(least) and quality_for(rules, bid).is_below(least.value.exact())
}

pub spec fn has_shortfall(shortfall: Shortfall, rules: Rules, bid: Bid) -> Bool {
  are_marks_in_order(rules, bid) and match shortfall {
    :low_mark(criterion) => rules.criteria.has(criterion) and is_mark_low(rules, bid, criterion)
    :low_quality => is_quality_low(rules, bid)
  }
}

pub spec fn falls_short(rules: Rules, bid: Bid) -> Bool {
  are_marks_in_order(rules, bid)
    and (is_quality_low(rules, bid)
      or any criterion in rules.criteria { is_mark_low(rules, bid, criterion) })
}

// This makes no exception for marks that are out of order.
pub spec fn reaches_every_minimum(rules: Rules, bid: Bid) -> Bool {
  not is_quality_low(rules, bid)
    and every criterion in rules.criteria { not is_mark_low(rules, bid, criterion) }
}

pub fn shortfalls(rules: Rules, bid: Bid) -> List<Shortfall> {
  claim every shortfall: Shortfall {
    result.has(shortfall) == has_shortfall(shortfall, rules, bid)
  }

  claim result.is_empty() == not falls_short(rules, bid)

  if not has_minimum(rules) or not marking.has_marks_in_order(rules, bid) { return [] }

  var found = rules.criteria
    .filter(criterion => misses_min_mark(rules, bid, criterion))
    .map(criterion => Shortfall.low_mark(criterion))
  if misses_min_quality(rules, bid) { found.push(:low_quality) }
  found
}

fn has_minimum(rules: Rules) -> Bool {
  rules.min_quality is not none or rules.criteria.any(criterion => criterion.min_mark is not none)
}

fn misses_min_mark(rules: Rules, bid: Bid, criterion: Criterion) -> Bool {
  claim result == is_mark_low(rules, bid, criterion)

  criterion.min_mark is some(least)
    and scoring.marks_and_average(rules, bid, criterion.name).1.compare(least.value) < 0
}

fn misses_min_quality(rules: Rules, bid: Bid) -> Bool {
  claim result == is_quality_low(rules, bid)

  rules.min_quality is some(least)
    and scoring.score_quality(rules, bid).points.compare(least.value) < 0
}
