// The quality stage, which says whose prices to open. It's given bids that have no prices.
import ./bids { Bid }
import ./evaluation { Rejection }
import ./obstacles { Obstacle }
import ./rules { Rules }

pub type Finding =
  | none_qualifies
  | not_ready(List<Obstacle>)
  | qualified  // Every eligible bid is.

pub data Qualification { eligible: List<Bid>, rejections: List<Rejection>, finding: Finding }

pub fn qualify(rules: Rules, bids: [Bid]) -> Qualification {
  claim evaluation.is_screening_of(result.eligible, result.rejections, rules, bids)
  claim (result.finding is :none_qualifies) == result.eligible.is_empty()

  // It waits for every problem that would hold up a full run, except for a price, and for no other.
  claim every obstacle: Obstacle {
    (result.finding is :not_ready(found) and found.has(obstacle))
      == (obstacle.problem is not :no_usable_price
        and obstacles.is_real(obstacle, rules, result.eligible))
  }

  claim if result.finding is :not_ready(found) { found.size > 0 }

  (eligible, rejections) = evaluation.screen(rules, bids)
  finding = decide(rules, eligible)
  Qualification { eligible, rejections, finding }
}

fn decide(rules: Rules, eligible: [Bid]) -> Finding {
  if eligible.is_empty() { return :none_qualifies }
  found =
    obstacles.find(rules, eligible).filter(obstacle => obstacle.problem is not :no_usable_price)
  if found.is_empty() { :qualified } else { :not_ready(found) }
}
