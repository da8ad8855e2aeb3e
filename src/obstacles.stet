// Finds what the officer has to put right in the eligible bids before any of them is scored.
part second_bids

import ./bids { Bid }
import ./conditions { is_unclear }
import ./marking { MarkProblem, are_marks_in_order, has_mark_problem, is_fully_marked }
import ./names
import ./rules { Name, Rules }
import ./screening

pub type Problem = no_usable_price | unclear_fact(Name) | in_marks(MarkProblem) | second_bid

pub data Obstacle { bidder: Name, problem: Problem }

pub spec fn has_price(bid: Bid) -> Bool { bid.price is some(price) and price.value.exact().top > 0 }

pub spec fn has_clear_facts(rules: Rules, bid: Bid) -> Bool {
  every name, condition in rules.conditions { not is_unclear(condition, bid.facts.get(name)) }
}

pub spec fn is_complete(rules: Rules, bid: Bid) -> Bool {
  has_price(bid) and is_fully_marked(rules, bid) and has_clear_facts(rules, bid)
}

// The problems that a bid has by itself. Whether it's a second bid depends on the others.
spec fn has_problem(problem: Problem, rules: Rules, bid: Bid) -> Bool {
  match problem {
    :no_usable_price => not has_price(bid)
    :unclear_fact(name) =>
      rules.conditions.get(name) is some(condition) and is_unclear(condition, bid.facts.get(name))
    :in_marks(found) => has_mark_problem(found, rules, bid)
    :second_bid => false
  }
}

pub spec fn is_real(obstacle: Obstacle, rules: Rules, eligible: [Bid]) -> Bool {
  (obstacle.problem is :second_bid and bids_again(obstacle.bidder, eligible))
    or any bid in eligible {
      bid.bidder == obstacle.bidder and has_problem(obstacle.problem, rules, bid)
    }
}

// Whatever is wrong with an eligible bid's marks is either an obstacle or a slip.
pub proof fn marks_are_in_order_or_reported(rules: Rules, eligible: [Bid], bid: Bid) {
  require any listed in eligible { identical(listed, bid) }
  require every obstacle: Obstacle {
    obstacle.problem is :no_usable_price or not is_real(obstacle, rules, eligible)
  }

  claim is_fully_marked(rules, bid)
  claim if bid.slips.is_empty() { are_marks_in_order(rules, bid) }

  prove every problem: MarkProblem { not has_mark_problem(problem, rules, bid) } by {
    prove not is_real(Obstacle { bidder: bid.bidder, problem: :in_marks(problem) }, rules, eligible)
  }

  marking.marks_without_problems_are_in_order(rules, bid)
}

pub fn find(rules: Rules, eligible: [Bid]) -> List<Obstacle> {
  claim if result.is_empty() {
    every bid in eligible { is_complete(rules, bid) }
  }

  // Every problem is listed under its bidder's name, and nothing else holds up the result.
  claim every obstacle: Obstacle { result.has(obstacle) == is_real(obstacle, rules, eligible) }
  claim tells_of_second_bids_once(result, eligible)

  var obstacles = List<Obstacle>()
  for at, bid in eligible {
    invariant every obstacle: Obstacle {
      obstacles.has(obstacle) == any done in eligible[..at] {
        done.bidder == obstacle.bidder and has_problem(obstacle.problem, rules, done)
      }
    }

    obstacles.append(obstacles_in(rules, bid))
  }

  obstacles + second_bids(eligible)
}

fn obstacles_in(rules: Rules, bid: Bid) -> List<Obstacle> {
  claim every obstacle: Obstacle {
    result.has(obstacle)
      == (obstacle.bidder == bid.bidder and has_problem(obstacle.problem, rules, bid))
  }

  claim if result.is_empty() { is_complete(rules, bid) }

  problems_in(rules, bid).map(problem => Obstacle { bidder: bid.bidder, problem })
}

fn problems_in(rules: Rules, bid: Bid) -> List<Problem> {
  claim every problem: Problem { result.has(problem) == has_problem(problem, rules, bid) }
  claim if result.is_empty() { is_complete(rules, bid) }

  var problems = List<Problem>()
  if not (bid.price is some(price) and price.value.is_positive()) {
    problems.push(:no_usable_price)
  }

  for name in take screening.unclear_facts(rules, bid) { problems.push(:unclear_fact(name)) }
  for found in take marking.find_problems(rules, bid) { problems.push(:in_marks(found)) }
  problems
}
