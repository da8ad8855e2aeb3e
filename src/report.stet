// Writes the report for the terminal. Nothing is decided here.
import ./bids { Bid }
import ./evaluation { Evaluation, Outcome, Rejection }
import ./fraction { Fraction }
import ./obstacles
import ./qualification { Qualification }
import ./ranking { Standing }
import ./rules { Rules }
import ./scoring { Quality, Score }
import ./screening
import ./report/layout { Page, item }
import ./report/precision
import ./report/safe_text { safe }
import ./report/wording {
  describe_bid, describe_condition, describe_low, describe_reason, describe_tie_break,
  low_price_item, money, obstacle_item,
}

// What the report has to say of each outcome, in the paragraph below its title.
spec fn announcement_of(rules: Rules, outcome: Outcome) -> [u8] {
  match outcome {
    :no_eligible_bid => "NO WINNER: no bid is eligible.\n".bytes
    :obstructed(obstacles) => "NO WINNER YET: nothing is scored until these are put right.\n".bytes
      + obstacles.flat_map(obstacle => obstacle_item(rules, obstacle).bytes)
    :unexplained(prices) => "NO WINNER YET: nothing is scored until these are put right.\n".bytes
      + prices.flat_map(low => low_price_item(rules, low).bytes)
    :tied(standings) => "NO WINNER: first place is a tie between these bids.\n".bytes
      + standings
        .filter(standing => standing.place == 1)
        .flat_map(leader => item(leader.score.bid.bidder).bytes)
    :won(standings) => "WINNER: ".bytes + safe(standings[0].score.bid.bidder).bytes + ['\n']
  }
}

pub fn write(rules: Rules, evaluated: Evaluation) -> Text {
  claim result.bytes.starts_with(
    safe(rules.title).bytes + "\n\n".bytes + announcement_of(rules, evaluated.outcome) + ['\n']
  )

  "{safe(rules.title)}\n\n{announce(rules, evaluated.outcome)}\n{details(rules, evaluated)}"
}

fn announce(rules: Rules, outcome: Outcome) -> Text {
  claim result.bytes == announcement_of(rules, outcome)

  match outcome {
    :no_eligible_bid => "NO WINNER: no bid is eligible.\n"
    :obstructed(obstacles) => {
      var text: Text = "NO WINNER YET: nothing is scored until these are put right.\n"
      for obstacle in obstacles { text.add(obstacle_item(rules, obstacle)) }
      text
    }
    :unexplained(prices) => {
      var text: Text = "NO WINNER YET: nothing is scored until these are put right.\n"
      for low in prices { text.add(low_price_item(rules, low)) }
      text
    }
    :tied(standings) => {
      var text: Text = "NO WINNER: first place is a tie between these bids.\n"
      for standing in standings {
        if standing.place == 1 { text.add(item(standing.score.bid.bidder)) }
      }

      text
    }
    :won(standings) => "WINNER: {safe(standings[0].score.bid.bidder)}\n"
  }
}

fn details(rules: Rules, evaluated: Evaluation) -> Text {
  var page = Page()
  match evaluated.outcome {
    :no_eligible_bid => {}
    :obstructed(_) | :unexplained(_) => add_eligible(edit page, rules, evaluated.eligible)
    :tied(standings) | :won(standings) => add_standings(edit page, rules, standings)
  }

  add_rejections(edit page, rules, evaluated.rejections)
  add_rules(edit page, rules)
  page.text
}

// What the quality stage's report has to say, in the paragraph below its title.
spec fn finding_of(rules: Rules, judged: Qualification) -> [u8] {
  match judged.finding {
    :none_qualifies => "NO BID QUALIFIES.\n".bytes
    :not_ready(obstacles) => "NOT READY: open no price until these are put right.\n".bytes
      + obstacles.flat_map(obstacle => obstacle_item(rules, obstacle).bytes)
    :qualified => "QUALIFIED: open the prices of these bids.\n".bytes
      + judged.eligible.flat_map(bid => item(bid.bidder).bytes)
  }
}

pub fn write_quality(rules: Rules, judged: Qualification) -> Text {
  claim result.bytes.starts_with(
    safe(rules.title).bytes + "\n\n".bytes + finding_of(rules, judged) + ['\n']
  )

  "{safe(rules.title)}\n\n{announce_finding(rules, judged)}\n{quality_details(rules, judged)}"
}

fn announce_finding(rules: Rules, judged: Qualification) -> Text {
  claim result.bytes == finding_of(rules, judged)

  match judged.finding {
    :none_qualifies => "NO BID QUALIFIES.\n"
    :not_ready(obstacles) => {
      var text: Text = "NOT READY: open no price until these are put right.\n"
      for obstacle in obstacles { text.add(obstacle_item(rules, obstacle)) }
      text
    }
    :qualified => {
      var text: Text = "QUALIFIED: open the prices of these bids.\n"
      for bid in judged.eligible { text.add(item(bid.bidder)) }
      text
    }
  }
}

fn quality_details(rules: Rules, judged: Qualification) -> Text {
  var page = Page()
  match judged.finding {
    :none_qualifies => {}
    :not_ready(_) => add_eligible(edit page, rules, judged.eligible)
    :qualified => if not rules.criteria.is_empty() {
      add_quality_arithmetic(edit page, rules, judged.eligible)
    }
  }

  add_rejections(edit page, rules, judged.rejections)
  add_rules(edit page, rules)
  page.text
}

fn add_eligible(edit page: Page, rules: Rules, eligible: [Bid]) {
  page.heading("ELIGIBLE BIDS")
  for bid in eligible { page.line("  {describe_bid(rules, bid)}") }
}

fn add_standings(edit page: Page, rules: Rules, standings: [Standing]) {
  places = precision.places_to_show(standings)
  add_ranking(edit page, rules, standings, places)
  add_equal_totals(edit page, rules, standings)
  add_arithmetic(edit page, rules, standings, places)
}

fn add_ranking(edit page: Page, rules: Rules, standings: [Standing], places: Size) {
  page.heading("RANKING")
  var rows: List<List<Text>> = [["Place", "Bidder", "Price", "Total"]]
  for at, standing in standings {
    rows.push([
      if shares_its_place(standings, at) { "{standing.place} (tie)" } else { "{standing.place}" },
      standing.score.bid.bidder,
      money(rules, standing.score.price),
      standing.score.total.rounded(places),
    ])
  }

  page.columns("  ", rows, [:left, :left, :right, :right])
}

// Bids that share a place are next to each other.
fn shares_its_place(standings: [Standing], at: Size) -> Bool {
  place = standings[at].place
  standings.get(at - 1)?.place == place or standings.get(at + 1)?.place == place
}

fn add_equal_totals(edit page: Page, rules: Rules, standings: [Standing]) {
  var notes = List<Text>()
  for at in 1..standings.size {
    above = standings[at - 1].score
    below = standings[at].score
    if above.total.compare(below.total) != 0 { continue }

    level = ranking.level_tie_breaks(above, below)
    notes.push(match rules.tie_breaks.get(level) {
      some(tie_break) =>
        "{above.bid.bidder} is ahead of {below.bid.bidder} by tie-break {level + 1}: "
          + describe_tie_break(tie_break)
      none => "{above.bid.bidder} ties with {below.bid.bidder}: no published rule separates them"
    })
  }

  if not notes.is_empty() { page.heading("EXACTLY EQUAL TOTALS") }
  for note in notes { page.line("  {note}") }
}

// The value follows "=" if it's shown in full, and "≈" if it's rounded.
fn equation(label: Str, formula: Str, value: Fraction, places: Size) -> List<Text> {
  [label, formula, if value.fits_in(places) { "=" } else { "≈" }, value.rounded(places)]
}

fn add_arithmetic(edit page: Page, rules: Rules, standings: [Standing], places: Size) {
  page.heading("ARITHMETIC")
  page.line("  Price points = weight × lowest eligible price / price")
  if not rules.criteria.is_empty() {
    page.line("  Other points = weight × average mark / maximum mark")
  }

  add_legend(edit page, rules)
  for standing in standings {
    score = standing.score
    page.line("")
    page.line("  {describe_bid(rules, score.bid)}")
    add_working(edit page, workings(rules, score, places))
  }
}

fn add_quality_arithmetic(edit page: Page, rules: Rules, qualified: [Bid]) {
  page.heading("ARITHMETIC")
  page.line("  Points = weight × average mark / maximum mark")
  add_legend(edit page, rules)
  for bid in qualified {
    page.line("")
    page.line("  {describe_bid(rules, bid)}")
    add_working(edit page, quality_workings(rules, bid))
  }
}

fn add_legend(edit page: Page, rules: Rules) {
  if not rules.criteria.is_empty() {
    page.line("  Marks are from {rules.evaluators.join(", ")}, in that order.")
  }

  page.line("  ≈ marks a figure that's rounded for display. Bids are compared by exact values.")
}

fn add_working(edit page: Page, rows: [List<Text>]) {
  page.columns("    ", rows, [:left, :left, :left, :right])
}

fn workings(rules: Rules, score: Score, places: Size) -> List<List<Text>> {
  price = "{rules.price_weight} × {score.lowest_price.with_commas()} / {score.price.with_commas()}"
  var rows: List<List<Text>> = [equation("Price", price, score.price_points, places)]
  rows.append(criterion_rows(rules, score.quality, places))
  rows.push(equation("Total", "", score.total, places))
  rows
}

fn quality_workings(rules: Rules, bid: Bid) -> List<List<Text>> {
  quality = scoring.score_quality(rules, bid)
  criterion_rows(rules, quality, 2) + [equation("Quality", "", quality.points, 2)]
}

fn criterion_rows(rules: Rules, quality: Quality, places: Size) -> List<List<Text>> {
  var rows = List<List<Text>>()
  for at, criterion in rules.criteria {
    part = quality.criteria[at]
    marks = part.marks.map(mark => "{mark}").join(" + ")
    average = if part.marks.size == 1 { marks } else { "({marks}) / {part.marks.size}" }
    rows.push(
      equation(
        criterion.name,
        "{criterion.weight} × {average} / {criterion.max_mark}",
        part.points,
        places,
      )
    )
  }

  rows
}

fn add_rejections(edit page: Page, rules: Rules, rejections: [Rejection]) {
  page.heading("REJECTED BIDS")
  if rejections.is_empty() { page.line("  None.") }
  for rejection in rejections {
    page.line("  {describe_bid(rules, rejection.bid)}")
    for reason in rejection.reasons {
      page.line("    - {describe_reason(rules, rejection.bid, reason)}")
    }

    add_unmatched(edit page, rules, rejection.bid)

    // A fact and a criterion may share a name, and then their slips read the same.
    for slip in Set.of(rejection.bid.slips.map(slip => slip.describe())) {
      page.line("    It also {slip}")
    }

    for name in screening.unclear_facts_without_slips(rules, rejection.bid) {
      page.line("    It also has a fact of the wrong kind: {describe_condition(rules, name)}")
    }

    if rejection.reasons.any(reason => reason is :below_minimum(_)) {
      add_working(edit page, quality_workings(rules, rejection.bid))
    }
  }
}

// A misspelled name looks like something missing, so this shows the officer what wasn't matched.
fn add_unmatched(edit page: Page, rules: Rules, bid: Bid) {
  documents = bid.documents.filter(name => not rules.required_documents.any(known => known == name))
  facts = bid.facts.keys().filter(name => not rules.conditions.any((known, _) => known == name))
  unmatched = documents + facts
  if not unmatched.is_empty() {
    page.line("    It also lists these, which the rules don't name: {unmatched.join(", ")}")
  }
}

fn add_rules(edit page: Page, rules: Rules) {
  page.heading("PUBLISHED RULES")
  var rows: List<List<Text>> = [["Deadline", "{rules.deadline}"]]
  for document in rules.required_documents { rows.push(["Document", document]) }
  if rules.max_price is some(limit) { rows.push(["Max price", money(rules, limit)]) }
  for name, _ in rules.conditions { rows.push(["Condition", describe_condition(rules, name)]) }
  if rules.low_price_percent is some(percent) { rows.push(["Low price", describe_low(percent)]) }

  rows.push(["Weight {rules.price_weight}", "Price, in {rules.currency}"])
  for criterion in rules.criteria {
    rows.push(["Weight {criterion.weight}", "{criterion.name}, out of {criterion.max_mark}"])
  }

  for criterion in rules.criteria {
    if criterion.min_mark is some(least) {
      rows.push(["Minimum", "average mark of {least} for {criterion.name}"])
    }
  }

  if rules.min_quality is some(least) { rows.push(["Minimum", "{least} quality points"]) }
  if not rules.evaluators.is_empty() { rows.push(["Evaluators", rules.evaluators.join(", ")]) }
  for at, tie_break in rules.tie_breaks {
    rows.push(["Tie-break {at + 1}", describe_tie_break(tie_break)])
  }

  page.columns("  ", rows, [])
}
