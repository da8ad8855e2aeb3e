// Finds what the officer has to put right in the eligible bids before any of them is scored.
import unicode
import ./bids { Bid }
import ./conditions { is_unclear }
import ./number { Number }
import ./rules { Criterion, Name, Rules }

pub type Problem =
  | no_usable_price
  | unclear_fact(Name)
  | missing_mark(criterion: Name, evaluator: Name)
  | mark_out_of_range(criterion: Criterion, evaluator: Name)
  | unexpected_mark(criterion: Text, evaluator: Text)
  | second_bid

pub data Obstacle { bidder: Name, problem: Problem }

pub spec fn is_in_range(mark: Number, criterion: Criterion) -> Bool {
  mark.value.exact().top >= 0 and not criterion.max_mark.value.exact().is_below(mark.value.exact())
}

pub spec fn has_price(bid: Bid) -> Bool { bid.price is some(price) and price.value.exact().top > 0 }

pub spec fn is_fully_marked(rules: Rules, bid: Bid) -> Bool {
  every criterion in rules.criteria {
    every evaluator in rules.evaluators {
      bid.mark(criterion.name, evaluator) is some(mark) and is_in_range(mark, criterion)
    }
  }
}

pub spec fn has_clear_facts(rules: Rules, bid: Bid) -> Bool {
  every name, condition in rules.conditions { not is_unclear(condition, bid.facts.get(name)) }
}

pub spec fn is_complete(rules: Rules, bid: Bid) -> Bool {
  has_price(bid) and is_fully_marked(rules, bid) and has_clear_facts(rules, bid)
}

spec fn tells_of_missing_marks(obstacles: [Obstacle], rules: Rules, bid: Bid) -> Bool {
  every criterion in rules.criteria {
    every evaluator in rules.evaluators {
      bid.mark(criterion.name, evaluator) is not none or obstacles.has(Obstacle {
        bidder: bid.bidder,
        problem: :missing_mark(criterion.name, evaluator),
      })
    }
  }
}

pub fn find(rules: Rules, eligible: [Bid]) -> List<Obstacle> {
  claim if result.is_empty() {
    every bid in eligible { is_complete(rules, bid) }
  }

  // Nothing else holds up the result.
  claim if every bid in eligible {
    is_complete(rules, bid) and unexpected_marks(rules, bid).is_empty()
  } {
    result.is_empty() == second_bids(eligible).is_empty()
  }

  claim every bid in eligible { tells_of_missing_marks(result, rules, bid) }

  var obstacles = List<Obstacle>()
  for at, bid in eligible {
    invariant every done in eligible[..at] { tells_of_missing_marks(obstacles, rules, done) }

    obstacles.append(obstacles_in(rules, bid))
  }

  obstacles + second_bids(eligible)
}

fn obstacles_in(rules: Rules, bid: Bid) -> List<Obstacle> {
  claim result.is_empty() == (is_complete(rules, bid) and unexpected_marks(rules, bid).is_empty())
  claim tells_of_missing_marks(result, rules, bid)

  problems_in(rules, bid).map(problem => Obstacle { bidder: bid.bidder, problem })
}

fn problems_in(rules: Rules, bid: Bid) -> List<Problem> {
  claim result.is_empty() == (is_complete(rules, bid) and unexpected_marks(rules, bid).is_empty())
  claim every criterion in rules.criteria {
    every evaluator in rules.evaluators {
      bid.mark(criterion.name, evaluator) is not none
        or result.has(:missing_mark(criterion.name, evaluator))
    }
  }

  var problems = List<Problem>()
  if not (bid.price is some(price) and price.value.is_positive()) {
    problems.push(:no_usable_price)
  }

  problems.append(unclear_facts(rules, bid))
  problems.append(rules.criteria.flat_map(criterion => mark_problems(rules, bid, criterion)))
  problems.append(unexpected_marks(rules, bid))
  problems
}

fn unclear_facts(rules: Rules, bid: Bid) -> List<Problem> {
  claim result.is_empty() == has_clear_facts(rules, bid)

  var problems = List<Problem>()
  for name, condition in rules.conditions {
    if condition.judge(bid.facts.get(name)) == :unclear { problems.push(:unclear_fact(name)) }
  }

  problems
}

fn mark_problems(rules: Rules, bid: Bid, criterion: Criterion) -> List<Problem> {
  claim result.is_empty() == every evaluator in rules.evaluators {
    bid.mark(criterion.name, evaluator) is some(mark) and is_in_range(mark, criterion)
  }

  claim every evaluator in rules.evaluators {
    bid.mark(criterion.name, evaluator) is not none
      or result.has(:missing_mark(criterion.name, evaluator))
  }

  var problems = List<Problem>()
  for evaluator in rules.evaluators {
    match bid.mark(criterion.name, evaluator) {
      none => problems.push(:missing_mark(criterion.name, evaluator))
      some(mark) => if mark.value.is_negative()
          or mark.value.compare(criterion.max_mark.value) > 0 {
        problems.push(:mark_out_of_range(criterion, evaluator))
      }
    }
  }

  problems
}

// A mark that the rules have no place for would otherwise be dropped without anyone knowing.
fn unexpected_marks(rules: Rules, bid: Bid) -> List<Problem> {
  var problems = List<Problem>()
  for name, marks in bid.marks {
    is_published = rules.criteria.any(criterion => criterion.name == name)
    for evaluator, mark in marks {
      is_expected = is_published and rules.evaluators.any(listed => listed == evaluator)
      if mark is not none and not is_expected { problems.push(:unexpected_mark(name, evaluator)) }
    }
  }

  problems
}

fn second_bids(eligible: [Bid]) -> List<Obstacle> {
  var seen = Set<Text>(), obstacles = List<Obstacle>()
  for bid in eligible {
    if not seen.add(unicode.name_key(bid.bidder)) {
      obstacles.push(Obstacle { bidder: bid.bidder, problem: :second_bid })
    }
  }

  obstacles
}
