// Takes the bids from screening to a result.
import ./bids { Bid }
import ./obstacles { Obstacle }
import ./rules { Rules }
import ./scoring { Score }
import ./screening { Reason, is_eligible, reasons_to_reject }

pub data Rejection { bid: Bid, reasons: List<Reason> }
pub type Outcome = no_eligible_bid | withheld(List<Obstacle>) | scored(List<Score>)
pub data Evaluation { eligible: List<Bid>, rejections: List<Rejection>, outcome: Outcome }

pub fn evaluate(rules: Rules, bids: [Bid]) -> Evaluation {
  claim identical(result.eligible, bids.filter(bid => is_eligible(rules, bid)))
  claim identical(
    result.rejections.map(rejection => rejection.bid),
    bids.filter(bid => not is_eligible(rules, bid)),
  )
  claim every rejection in result.rejections {
    every reason: Reason {
      rejection.reasons.has(reason) == screening.applies(reason, rules, rejection.bid)
    }
  }

  var eligible = List<Bid>(), rejections = List<Rejection>()
  for bid in bids {
    reasons = reasons_to_reject(rules, bid)
    if reasons.is_empty() {
      eligible.push(bid)
    } else {
      rejections.push(Rejection { bid, reasons })
    }
  }

  outcome = decide(rules, eligible)
  Evaluation { eligible, rejections, outcome }
}

// This never sees a rejected bid, which is why one can't affect the others.
fn decide(rules: Rules, eligible: [Bid]) -> Outcome {
  if eligible.is_empty() { return :no_eligible_bid }
  found = obstacles.find(rules, eligible)
  if not found.is_empty() { return :withheld(found) }
  :scored(scoring.score_all(rules, eligible))
}
