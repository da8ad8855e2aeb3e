// Takes the bids from screening to a result.
import ./bids { Bid }
import ./rules { Rules }
import ./screening { Reason, is_eligible, reasons_to_reject }

pub data Rejection { bid: Bid, reasons: List<Reason> }
pub data Evaluation { eligible: List<Bid>, rejections: List<Rejection> }

pub fn evaluate(rules: Rules, bids: [Bid]) -> Evaluation {
  claim identical(result.eligible, bids.filter(bid => is_eligible(rules, bid)))
  claim identical(
    result.rejections.map(rejection => rejection.bid),
    bids.filter(bid => not is_eligible(rules, bid)),
  )
  claim every rejection in result.rejections {
    every reason: Reason {
      rejection.reasons.has(reason) == screening.applies(reason, rules, rejection.bid)
    }
  }

  var eligible = List<Bid>(), rejections = List<Rejection>()
  for bid in bids {
    reasons = reasons_to_reject(rules, bid)
    if reasons.is_empty() {
      eligible.push(bid)
    } else {
      rejections.push(Rejection { bid, reasons })
    }
  }

  Evaluation { eligible, rejections }
}
