// Decides which bids are eligible. A bid is judged alone, and never by its marks.
import ./bids { Bid }
import ./rules { Name, Rules }

pub type Reason = late | missing_document(Name) | above_max_price | disqualified(Name)

pub spec fn applies(reason: Reason, rules: Rules, bid: Bid) -> Bool {
  match reason {
    :late => bid.received > rules.deadline.at
    :missing_document(name) => rules.required_documents.has(name) and not bid.documents.has(name)
    :above_max_price => rules.max_price is some(limit)
      and bid.price is some(price)
      and limit.value.exact().is_below(price.value.exact())
    :disqualified(ground) => bid.disqualified.has(ground)
  }
}

pub spec fn is_eligible(rules: Rules, bid: Bid) -> Bool {
  bid.received <= rules.deadline.at
    and (every name in rules.required_documents { bid.documents.has(name) })
    and not applies(:above_max_price, rules, bid)
    and bid.disqualified.is_empty()
}

pub fn reasons_to_reject(rules: Rules, bid: Bid) -> List<Reason> {
  // Every reason that applies is given, and no other.
  claim every reason: Reason { result.has(reason) == applies(reason, rules, bid) }
  claim result.is_empty() == is_eligible(rules, bid)

  var reasons = List<Reason>()
  if bid.received > rules.deadline.at { reasons.push(:late) }
  for name in rules.required_documents {
    if not bid.documents.has(name) { reasons.push(:missing_document(name)) }
  }

  if is_above_max_price(rules, bid) { reasons.push(:above_max_price) }
  for ground in bid.disqualified { reasons.push(:disqualified(ground)) }
  reasons
}

fn is_above_max_price(rules: Rules, bid: Bid) -> Bool {
  rules.max_price is some(limit)
    and bid.price is some(price)
    and price.value.compare(limit.value) > 0
}
