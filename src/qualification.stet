// The quality stage, which says whose prices to open. It's given bids that have no prices.
import ./bids { Bid }
import ./evaluation { Rejection }
import ./obstacles { Obstacle }
import ./rules { Rules }

pub type Finding =
  | none_qualifies
  | not_ready(List<Obstacle>)
  | qualified  // Every eligible bid is.

pub data Qualification { eligible: List<Bid>, rejections: List<Rejection>, finding: Finding }

pub fn qualify(rules: Rules, bids: [Bid]) -> Qualification {
  claim evaluation.is_screening_of(result.eligible, result.rejections, rules, bids)
  claim (result.finding is :none_qualifies) == result.eligible.is_empty()

  // It waits for every problem that would hold up a full run, except for a price, and for no other.
  claim every obstacle: Obstacle {
    (result.finding is :not_ready(found) and found.has(obstacle))
      == (obstacle.problem is not :no_usable_price
        and obstacles.is_real(obstacle, rules, result.eligible))
  }

  claim if result.finding is :not_ready(found) { found.size > 0 }

  // No price is opened for a bid that's below a minimum, or that an evaluator has yet to mark.
  claim if result.finding is :qualified {
    every bid in result.eligible { evaluation.is_up_to_standard(rules, bid) }
  }

  (eligible, rejections) = evaluation.screen(rules, bids)
  finding = decide(rules, eligible)
  if finding is :qualified {
    proof evaluation.unhindered_bids_are_up_to_standard(rules, eligible)
  }

  Qualification { eligible, rejections, finding }
}

fn decide(rules: Rules, eligible: [Bid]) -> Finding {
  if eligible.is_empty() { return :none_qualifies }
  found =
    obstacles.find(rules, eligible).filter(obstacle => obstacle.problem is not :no_usable_price)
  if found.is_empty() { :qualified } else { :not_ready(found) }
}
