// Finds what the officer has to put right in the eligible bids before any of them is scored.
part second_bids

import ./bids { Bid }
import ./conditions { is_unclear }
import ./names
import ./number { Number }
import ./rules { Criterion, Name, Rules }

pub type Problem =
  | no_usable_price
  | unclear_fact(Name)
  | missing_mark(criterion: Name, evaluator: Name)
  | mark_out_of_range(criterion: Criterion, evaluator: Name)
  | unexpected_mark(criterion: Text, evaluator: Text)
  | second_bid

pub data Obstacle { bidder: Name, problem: Problem }

pub spec fn is_in_range(mark: Number, criterion: Criterion) -> Bool {
  mark.value.exact().top >= 0 and not criterion.max_mark.value.exact().is_below(mark.value.exact())
}

pub spec fn has_price(bid: Bid) -> Bool { bid.price is some(price) and price.value.exact().top > 0 }

pub spec fn is_fully_marked(rules: Rules, bid: Bid) -> Bool {
  every criterion in rules.criteria {
    every evaluator in rules.evaluators {
      bid.mark(criterion.name, evaluator) is some(mark) and is_in_range(mark, criterion)
    }
  }
}

pub spec fn has_clear_facts(rules: Rules, bid: Bid) -> Bool {
  every name, condition in rules.conditions { not is_unclear(condition, bid.facts.get(name)) }
}

pub spec fn is_complete(rules: Rules, bid: Bid) -> Bool {
  has_price(bid) and is_fully_marked(rules, bid) and has_clear_facts(rules, bid)
}

spec fn is_asked_for(rules: Rules, criterion: Text, evaluator: Text) -> Bool {
  (any published in rules.criteria { published.name == criterion })
    and any listed in rules.evaluators { listed == evaluator }
}

// No mark is missing, off its scale, not asked for, unreadable or given twice.
pub spec fn are_marks_in_order(rules: Rules, bid: Bid) -> Bool {
  is_fully_marked(rules, bid)
    and has_only_marks_asked_for(rules, bid)
    and every slip in bid.slips { slip.part != :marks }
}

spec fn has_only_marks_asked_for(rules: Rules, bid: Bid) -> Bool {
  every criterion, marks in bid.marks {
    every evaluator, mark in marks { mark is none or is_asked_for(rules, criterion, evaluator) }
  }
}

// The problems that a bid has by itself. Whether it's a second bid depends on the others.
spec fn has_problem(problem: Problem, rules: Rules, bid: Bid) -> Bool {
  match problem {
    :no_usable_price => not has_price(bid)
    :unclear_fact(name) =>
      rules.conditions.get(name) is some(condition) and is_unclear(condition, bid.facts.get(name))
    :missing_mark(criterion, evaluator) =>
      is_asked_for(rules, criterion, evaluator) and bid.mark(criterion, evaluator) is none
    :mark_out_of_range(criterion, evaluator) => rules.criteria.has(criterion)
      and rules.evaluators.has(evaluator)
      and bid.mark(criterion.name, evaluator) is some(mark)
      and not is_in_range(mark, criterion)
    :unexpected_mark(criterion, evaluator) =>
      not is_asked_for(rules, criterion, evaluator) and bid.mark(criterion, evaluator) is not none
    :second_bid => false
  }
}

pub spec fn is_real(obstacle: Obstacle, rules: Rules, eligible: [Bid]) -> Bool {
  (obstacle.problem is :second_bid and bids_again(obstacle.bidder, eligible))
    or any bid in eligible {
      bid.bidder == obstacle.bidder and has_problem(obstacle.problem, rules, bid)
    }
}

// Whatever is wrong with an eligible bid's marks is either an obstacle or a slip.
pub proof fn marks_are_in_order_or_reported(rules: Rules, eligible: [Bid], bid: Bid) {
  require any listed in eligible { identical(listed, bid) }
  require every obstacle: Obstacle {
    obstacle.problem is :no_usable_price or not is_real(obstacle, rules, eligible)
  }

  claim is_fully_marked(rules, bid)
  claim if bid.slips.is_empty() { are_marks_in_order(rules, bid) }

  prove every problem: Problem {
    problem is :no_usable_price or not has_problem(problem, rules, bid)
  } by {
    prove problem is :no_usable_price
      or not is_real(Obstacle { bidder: bid.bidder, problem }, rules, eligible)
  }

  prove every criterion in rules.criteria {
    every evaluator in rules.evaluators {
      not has_problem(:missing_mark(criterion.name, evaluator), rules, bid)
        and not has_problem(:mark_out_of_range(criterion, evaluator), rules, bid)
    }
  }

  prove every criterion, marks in bid.marks {
    every evaluator, _ in marks {
      not has_problem(:unexpected_mark(criterion, evaluator), rules, bid)
    }
  }
}

pub fn find(rules: Rules, eligible: [Bid]) -> List<Obstacle> {
  claim if result.is_empty() {
    every bid in eligible { is_complete(rules, bid) }
  }

  // Every problem is listed under its bidder's name, and nothing else holds up the result.
  claim every obstacle: Obstacle { result.has(obstacle) == is_real(obstacle, rules, eligible) }
  claim tells_of_second_bids_once(result, eligible)

  var obstacles = List<Obstacle>()
  for at, bid in eligible {
    invariant every obstacle: Obstacle {
      obstacles.has(obstacle) == any done in eligible[..at] {
        done.bidder == obstacle.bidder and has_problem(obstacle.problem, rules, done)
      }
    }

    obstacles.append(obstacles_in(rules, bid))
  }

  obstacles + second_bids(eligible)
}

fn obstacles_in(rules: Rules, bid: Bid) -> List<Obstacle> {
  claim every obstacle: Obstacle {
    result.has(obstacle)
      == (obstacle.bidder == bid.bidder and has_problem(obstacle.problem, rules, bid))
  }

  claim if result.is_empty() { is_complete(rules, bid) }

  problems_in(rules, bid).map(problem => Obstacle { bidder: bid.bidder, problem })
}

fn problems_in(rules: Rules, bid: Bid) -> List<Problem> {
  claim every problem: Problem { result.has(problem) == has_problem(problem, rules, bid) }
  claim if result.is_empty() { is_complete(rules, bid) }

  var problems = List<Problem>()
  if not (bid.price is some(price) and price.value.is_positive()) {
    problems.push(:no_usable_price)
  }

  problems.append(unclear_facts(rules, bid))
  problems.append(rules.criteria.flat_map(criterion => mark_problems(rules, bid, criterion)))
  problems.append(unexpected_marks(rules, bid))
  problems
}

pub fn has_marks_in_order(rules: Rules, bid: Bid) -> Bool {
  claim result == are_marks_in_order(rules, bid)

  rules.criteria.all(criterion => mark_problems(rules, bid, criterion).is_empty())
    and unexpected_marks(rules, bid).is_empty()
    and bid.slips.all(slip => slip.part != :marks)
}

fn unclear_facts(rules: Rules, bid: Bid) -> List<Problem> {
  claim every problem: Problem {
    result.has(problem) == (problem is :unclear_fact(_) and has_problem(problem, rules, bid))
  }

  claim result.is_empty() == has_clear_facts(rules, bid)

  var problems = List<Problem>()
  for name, condition in rules.conditions {
    invariant every problem: Problem {
      problems.has(problem)
        == (problem is :unclear_fact(done)
          and not _rest.has(done)
          and has_problem(problem, rules, bid))
    }

    if condition.judge(bid.facts.get(name)) == :unclear { problems.push(:unclear_fact(name)) }
  }

  problems
}

spec fn is_mark_problem(
  problem: Problem,
  bid: Bid,
  criterion: Criterion,
  evaluators: [Name],
) -> Bool {
  match problem {
    :missing_mark(name, evaluator) =>
      name == criterion.name and evaluators.has(evaluator) and bid.mark(name, evaluator) is none
    :mark_out_of_range(marked, evaluator) => marked == criterion
      and evaluators.has(evaluator)
      and bid.mark(criterion.name, evaluator) is some(mark)
      and not is_in_range(mark, criterion)
    else => false
  }
}

fn mark_problems(rules: Rules, bid: Bid, criterion: Criterion) -> List<Problem> {
  claim result.is_empty() == every evaluator in rules.evaluators {
    bid.mark(criterion.name, evaluator) is some(mark) and is_in_range(mark, criterion)
  }

  claim every problem: Problem {
    result.has(problem) == is_mark_problem(problem, bid, criterion, rules.evaluators)
  }

  var problems = List<Problem>()
  for evaluator in rules.evaluators {
    match bid.mark(criterion.name, evaluator) {
      none => problems.push(:missing_mark(criterion.name, evaluator))
      some(mark) => if mark.value.is_negative()
          or mark.value.compare(criterion.max_mark.value) > 0 {
        problems.push(:mark_out_of_range(criterion, evaluator))
      }
    }
  }

  problems
}

// A mark that the rules have no place for would otherwise be dropped without anyone knowing.
fn unexpected_marks(rules: Rules, bid: Bid) -> List<Problem> {
  claim every problem: Problem {
    result.has(problem) == (problem is :unexpected_mark(_, _) and has_problem(problem, rules, bid))
  }

  var problems = List<Problem>()
  for name, marks in bid.marks {
    invariant every problem: Problem {
      problems.has(problem)
        == (problem is :unexpected_mark(done, _)
          and not _rest.has(done)
          and has_problem(problem, rules, bid))
    }

    problems.append(unexpected_marks_for(rules, name, marks))
  }

  problems
}

fn unexpected_marks_for(rules: Rules, name: Text, marks: Map<Text, Number?>) -> List<Problem> {
  claim every problem: Problem {
    result.has(problem)
      == (problem is :unexpected_mark(marked, evaluator)
        and marked == name
        and marks.get(evaluator) is some(some(_))
        and not is_asked_for(rules, name, evaluator))
  }

  is_published = rules.criteria.any(criterion => criterion.name == name)
  var problems = List<Problem>()
  for evaluator, mark in marks {
    invariant every problem: Problem {
      problems.has(problem)
        == (problem is :unexpected_mark(marked, done)
          and marked == name
          and not _rest.has(done)
          and marks.get(done) is some(some(_))
          and not is_asked_for(rules, name, done))
    }

    is_expected = is_published and rules.evaluators.any(listed => listed == evaluator)
    if mark is not none and not is_expected { problems.push(:unexpected_mark(name, evaluator)) }
  }

  problems
}
