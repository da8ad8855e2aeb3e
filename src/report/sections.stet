// The sections that both stages' reports have.
import ../bids { Bid }
import ../evaluation { Rejection }
import ../rules { Rules }
import ../screening
import ./arithmetic
import ./layout { Page }
import ./wording {
  describe_bid, describe_condition, describe_low, describe_reason, describe_tie_break, money,
}

pub fn add_eligible(edit page: Page, rules: Rules, eligible: [Bid]) {
  page.heading("ELIGIBLE BIDS")
  for bid in eligible { page.line("  {describe_bid(rules, bid)}") }
}

pub fn add_rejections(edit page: Page, rules: Rules, rejections: [Rejection]) {
  page.heading("REJECTED BIDS")
  if rejections.is_empty() { page.line("  None.") }
  for rejection in rejections {
    page.line("  {describe_bid(rules, rejection.bid)}")
    for reason in rejection.reasons {
      page.line("    - {describe_reason(rules, rejection.bid, reason)}")
    }

    add_unmatched(edit page, rules, rejection.bid)

    // A fact and a criterion may share a name, and then their slips read the same.
    for slip in Set.of(rejection.bid.slips.map(slip => slip.describe())) {
      page.line("    It also {slip}")
    }

    for name in screening.unclear_facts_without_slips(rules, rejection.bid) {
      page.line("    It also has a fact of the wrong kind: {describe_condition(rules, name)}")
    }

    if rejection.reasons.any(reason => reason is :below_minimum(_)) {
      arithmetic.add_quality_working(edit page, rules, rejection.bid)
    }
  }
}

// A misspelled name looks like something missing, so this shows the officer what wasn't matched.
fn add_unmatched(edit page: Page, rules: Rules, bid: Bid) {
  documents = bid.documents.filter(name => not rules.required_documents.any(known => known == name))
  facts = bid.facts.keys().filter(name => not rules.conditions.any((known, _) => known == name))
  unmatched = documents + facts
  if not unmatched.is_empty() {
    page.line("    It also lists these, which the rules don't name: {unmatched.join(", ")}")
  }
}

pub fn add_rules(edit page: Page, rules: Rules) {
  page.heading("PUBLISHED RULES")
  var rows: List<List<Text>> = [["Deadline", "{rules.deadline}"]]
  for document in rules.required_documents { rows.push(["Document", document]) }
  if rules.max_price is some(limit) { rows.push(["Max price", money(rules, limit)]) }
  for name, _ in rules.conditions { rows.push(["Condition", describe_condition(rules, name)]) }
  if rules.low_price_percent is some(percent) { rows.push(["Low price", describe_low(percent)]) }

  rows.push(["Weight {rules.price_weight}", "Price, in {rules.currency}"])
  for criterion in rules.criteria {
    rows.push(["Weight {criterion.weight}", "{criterion.name}, out of {criterion.max_mark}"])
  }

  for criterion in rules.criteria {
    if criterion.min_mark is some(least) {
      rows.push(["Minimum", "average mark of {least} for {criterion.name}"])
    }
  }

  if rules.min_quality is some(least) { rows.push(["Minimum", "{least} quality points"]) }
  if not rules.evaluators.is_empty() { rows.push(["Evaluators", rules.evaluators.join(", ")]) }
  for at, tie_break in rules.tie_breaks {
    rows.push(["Tie-break {at + 1}", describe_tie_break(tie_break)])
  }

  page.columns("  ", rows, [])
}
