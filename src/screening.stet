// Decides which bids are eligible. A bid is judged alone.
import ./bids { Bid }
import ./conditions { is_met, is_unclear, is_unmet }
import ./minimums { Shortfall, falls_short, has_shortfall }
import ./rules { Name, Rules }

pub type Reason =
  | late
  | missing_document(Name)
  | above_max_price
  | unmet_condition(Name)
  | disqualified(Name)
  | below_minimum(Shortfall)

pub spec fn applies(reason: Reason, rules: Rules, bid: Bid) -> Bool {
  match reason {
    :late => bid.received > rules.deadline.at
    :missing_document(name) => rules.required_documents.has(name) and not bid.documents.has(name)
    :above_max_price => rules.max_price is some(limit)
      and bid.price is some(price)
      and limit.value.exact().is_below(price.value.exact())
    :unmet_condition(name) =>
      rules.conditions.get(name) is some(condition) and is_unmet(condition, bid.facts.get(name))
    :disqualified(ground) => bid.disqualified.has(ground)
    :below_minimum(shortfall) => has_shortfall(shortfall, rules, bid)
  }
}

pub spec fn is_eligible(rules: Rules, bid: Bid) -> Bool {
  bid.received <= rules.deadline.at
    and (every name in rules.required_documents { bid.documents.has(name) })
    and not applies(:above_max_price, rules, bid)
    and (every name, condition in rules.conditions { not is_unmet(condition, bid.facts.get(name)) })
    and bid.disqualified.is_empty()
    and not falls_short(rules, bid)
}

pub fn reasons_to_reject(rules: Rules, bid: Bid) -> List<Reason> {
  // Every reason that applies is given, and no other.
  claim every reason: Reason { result.has(reason) == applies(reason, rules, bid) }
  claim result.is_empty() == is_eligible(rules, bid)

  var reasons = List<Reason>()
  if bid.received > rules.deadline.at { reasons.push(:late) }
  reasons.append(missing_documents(rules, bid))
  if is_above_max_price(rules, bid) { reasons.push(:above_max_price) }
  reasons.append(unmet_conditions(rules, bid))
  reasons.append(recorded_grounds(bid))
  reasons.append(unmet_minimums(rules, bid))
  reasons
}

// Returns the first bid with a slip that has to be corrected before there can be a result.
pub fn first_to_correct(rules: Rules, bids: [Bid]) -> read Bid? {
  claim (result is not none) == any bid in bids { bid.slips.size > 0 and is_eligible(rules, bid) }
  claim if result is some(bid) { bid.slips.size > 0 and is_eligible(rules, bid) }

  bids.first_where(bid => bid.slips.size > 0 and reasons_to_reject(rules, bid).is_empty())
}

// Returns the names of the facts that can't be judged, in the rules' order.
pub fn unclear_facts(rules: Rules, bid: Bid) -> List<Name> {
  claim every name: Name {
    result.has(name)
      == (rules.conditions.get(name) is some(condition)
        and is_unclear(condition, bid.facts.get(name)))
  }

  var found = List<Name>()
  for name, condition in rules.conditions {
    if condition.judge(bid.facts.get(name)) == :unclear { found.push(name) }
  }

  found
}

// An unknown fact has a slip, which a rejection already mentions.
pub fn unclear_facts_without_slips(rules: Rules, bid: Bid) -> List<Name> {
  // These are just the conditions that the bid isn't known to meet, and that nothing else mentions.
  claim every name, condition in rules.conditions {
    result.has(name)
      == not (is_met(condition, bid.facts.get(name))
        or applies(:unmet_condition(name), rules, bid)
        or bid.facts.get(name) is some(:unknown))
  }

  unclear_facts(rules, bid).filter(name => bid.facts.get(name) is not some(:unknown))
}

fn missing_documents(rules: Rules, bid: Bid) -> List<Reason> {
  claim every reason: Reason {
    result.has(reason) == (reason is :missing_document(_) and applies(reason, rules, bid))
  }

  claim result.is_empty() == every name in rules.required_documents { bid.documents.has(name) }

  rules.required_documents
    .filter(name => not bid.documents.has(name))
    .map(name => Reason.missing_document(name))
}

fn unmet_conditions(rules: Rules, bid: Bid) -> List<Reason> {
  claim every reason: Reason {
    result.has(reason) == (reason is :unmet_condition(_) and applies(reason, rules, bid))
  }

  claim result.is_empty()
    == every name, condition in rules.conditions { not is_unmet(condition, bid.facts.get(name)) }

  var reasons = List<Reason>()
  for name, condition in rules.conditions {
    invariant every done: Name {
      reasons.has(:unmet_condition(done))
        == (not _rest.has(done) and applies(:unmet_condition(done), rules, bid))
    }

    if condition.judge(bid.facts.get(name)) == :unmet { reasons.push(:unmet_condition(name)) }
  }

  reasons
}

fn recorded_grounds(bid: Bid) -> List<Reason> {
  claim every reason: Reason {
    result.has(reason) == (reason is :disqualified(ground) and bid.disqualified.has(ground))
  }

  claim result.size == bid.disqualified.size

  bid.disqualified.map(ground => Reason.disqualified(ground))
}

fn unmet_minimums(rules: Rules, bid: Bid) -> List<Reason> {
  claim every reason: Reason {
    result.has(reason) == (reason is :below_minimum(_) and applies(reason, rules, bid))
  }

  claim result.is_empty() == not falls_short(rules, bid)

  minimums.shortfalls(rules, bid).map(shortfall => Reason.below_minimum(shortfall))
}

fn is_above_max_price(rules: Rules, bid: Bid) -> Bool {
  rules.max_price is some(limit)
    and bid.price is some(price)
    and price.value.compare(limit.value) > 0
}
