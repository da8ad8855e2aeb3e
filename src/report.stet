// Writes the report for the terminal. Nothing is decided here.
import printf
import unicode
import ./bids { Bid }
import ./evaluation { Evaluation, Outcome, Rejection }
import ./fraction { Fraction }
import ./low_prices { LowPrice }
import ./minimums { Shortfall }
import ./number { Number }
import ./obstacles { Obstacle, Problem }
import ./qualification { Qualification }
import ./ranking { Standing }
import ./rules { Name, Percent, Rules, TieBreak }
import ./scoring { Quality, Score }
import ./screening { Reason }

type Page { text: Text = "" }

spec fn without_direction_marks(chars: [Char]) -> [Char] {
  chars.filter(c => c != '\u{200e}' and c != '\u{200f}' and c != '\u{61c}')
}

// Names come from suppliers, so one mustn't be able to forge a line or control the terminal.
fn safe(text: Str) -> Text {
  // A direction mark is left out, any other control character is U+FFFD, and the rest is kept.
  claim result.chars.remaining()
    == without_direction_marks(text.chars.remaining())
      .map(c => if c.is_unsafe_to_print() { '\u{fffd}' } else { c })

  var kept = ""
  for c in text.chars {
    invariant kept.chars.remaining() + without_direction_marks(_rest.chars.remaining())
      == without_direction_marks(text.chars.remaining())

    if c is not '\u{200e}' | '\u{200f}' | '\u{61c}' { kept.push_char(c) }
  }

  printf.replace_control_chars(kept)
}

fn Page.line(edit self, line: Str) { @text.add("{safe(line)}\n") }

fn Page.heading(edit self, title: Str) {
  if not @text.is_empty() { @line("") }
  @line(title)
}

fn Page.columns(edit self, indent: Str, rows: [List<Text>], alignments: [unicode.Align]) {
  for line in unicode.format_table(rows, alignments).lines() { @line("{indent}{line}") }
}

// What the report has to say of each outcome, in the paragraph below its title.
spec fn announcement_of(rules: Rules, outcome: Outcome) -> [u8] {
  match outcome {
    :no_eligible_bid => "NO WINNER: no bid is eligible.\n".bytes
    :obstructed(obstacles) => "NO WINNER YET: nothing is scored until these are put right.\n".bytes
      + obstacles.flat_map(obstacle => obstacle_item(rules, obstacle).bytes)
    :unexplained(prices) => "NO WINNER YET: nothing is scored until these are put right.\n".bytes
      + prices.flat_map(low => low_price_item(rules, low).bytes)
    :tied(standings) => "NO WINNER: first place is a tie between these bids.\n".bytes
      + standings
        .filter(standing => standing.place == 1)
        .flat_map(leader => item(leader.score.bid.bidder).bytes)
    :won(standings) => "WINNER: ".bytes + safe(standings[0].score.bid.bidder).bytes + ['\n']
  }
}

pub fn write(rules: Rules, evaluated: Evaluation) -> Text {
  claim result.bytes.starts_with(
    safe(rules.title).bytes + "\n\n".bytes + announcement_of(rules, evaluated.outcome) + ['\n']
  )

  "{safe(rules.title)}\n\n{announce(rules, evaluated.outcome)}\n{details(rules, evaluated)}"
}

fn announce(rules: Rules, outcome: Outcome) -> Text {
  claim result.bytes == announcement_of(rules, outcome)

  match outcome {
    :no_eligible_bid => "NO WINNER: no bid is eligible.\n"
    :obstructed(obstacles) => {
      var text: Text = "NO WINNER YET: nothing is scored until these are put right.\n"
      for obstacle in obstacles { text.add(obstacle_item(rules, obstacle)) }
      text
    }
    :unexplained(prices) => {
      var text: Text = "NO WINNER YET: nothing is scored until these are put right.\n"
      for low in prices { text.add(low_price_item(rules, low)) }
      text
    }
    :tied(standings) => {
      var text: Text = "NO WINNER: first place is a tie between these bids.\n"
      for standing in standings {
        if standing.place == 1 { text.add(item(standing.score.bid.bidder)) }
      }

      text
    }
    :won(standings) => "WINNER: {safe(standings[0].score.bid.bidder)}\n"
  }
}

fn item(text: Str) -> Text {
  claim result == "  - {safe(text)}\n"

  "  - {safe(text)}\n"
}

fn obstacle_item(rules: Rules, obstacle: Obstacle) -> Text {
  claim if obstacle.problem is :in_marks(:missing_mark(criterion, evaluator)) {
    result == item("{obstacle.bidder}: no mark for {criterion} from {evaluator}")
  }

  item("{obstacle.bidder}: {describe_problem(rules, obstacle.problem)}")
}

fn low_price_item(rules: Rules, low: LowPrice) -> Text {
  average = "{low.average.rounded(2).with_commas()} {rules.currency}"
  item(
    "{low.bidder}: {money(rules, low.price)} is {describe_low(low.percent)} of {average}, "
      + "and needs explaining"
  )
}

fn details(rules: Rules, evaluated: Evaluation) -> Text {
  var page = Page {}
  match evaluated.outcome {
    :no_eligible_bid => {}
    :obstructed(_) | :unexplained(_) => page.add_eligible(rules, evaluated.eligible)
    :tied(standings) | :won(standings) => page.add_standings(rules, standings)
  }

  page.add_rejections(rules, evaluated.rejections)
  page.add_rules(rules)
  page.text
}

// What the quality stage's report has to say, in the paragraph below its title.
spec fn finding_of(rules: Rules, judged: Qualification) -> [u8] {
  match judged.finding {
    :none_qualifies => "NO BID QUALIFIES.\n".bytes
    :not_ready(obstacles) => "NOT READY: open no price until these are put right.\n".bytes
      + obstacles.flat_map(obstacle => obstacle_item(rules, obstacle).bytes)
    :qualified => "QUALIFIED: open the prices of these bids.\n".bytes
      + judged.eligible.flat_map(bid => item(bid.bidder).bytes)
  }
}

pub fn write_quality(rules: Rules, judged: Qualification) -> Text {
  claim result.bytes.starts_with(
    safe(rules.title).bytes + "\n\n".bytes + finding_of(rules, judged) + ['\n']
  )

  "{safe(rules.title)}\n\n{announce_finding(rules, judged)}\n{quality_details(rules, judged)}"
}

fn announce_finding(rules: Rules, judged: Qualification) -> Text {
  claim result.bytes == finding_of(rules, judged)

  match judged.finding {
    :none_qualifies => "NO BID QUALIFIES.\n"
    :not_ready(obstacles) => {
      var text: Text = "NOT READY: open no price until these are put right.\n"
      for obstacle in obstacles { text.add(obstacle_item(rules, obstacle)) }
      text
    }
    :qualified => {
      var text: Text = "QUALIFIED: open the prices of these bids.\n"
      for bid in judged.eligible { text.add(item(bid.bidder)) }
      text
    }
  }
}

fn quality_details(rules: Rules, judged: Qualification) -> Text {
  var page = Page {}
  match judged.finding {
    :none_qualifies => {}
    :not_ready(_) => page.add_eligible(rules, judged.eligible)
    :qualified => if not rules.criteria.is_empty() {
      page.add_quality_arithmetic(rules, judged.eligible)
    }
  }

  page.add_rejections(rules, judged.rejections)
  page.add_rules(rules)
  page.text
}

fn describe_bid(rules: Rules, bid: Bid) -> Text {
  "{bid.bidder}, received {bid.received.format_with_offset(rules.deadline.offset)}"
}

fn money(rules: Rules, amount: Number) -> Text { "{amount.with_commas()} {rules.currency}" }

fn describe_problem(rules: Rules, problem: Problem) -> Text {
  match problem {
    :no_usable_price => "needs a price above zero, or grounds to disqualify it"
    :unclear_fact(name) =>
      "{describe_condition(rules, name)}, but the bid gives another kind of value"
    :in_marks(:missing_mark(criterion, evaluator)) => "no mark for {criterion} from {evaluator}"
    :in_marks(:mark_out_of_range(criterion, evaluator)) =>
      "the mark for {criterion.name} from {evaluator} must be from 0 to {criterion.max_mark}"
    :in_marks(:unexpected_mark(criterion, evaluator)) =>
      "the rules don't ask for a mark for {criterion} from {evaluator}"
    :second_bid => "has more than one eligible bid"
  }
}

fn Page.add_eligible(edit self, rules: Rules, eligible: [Bid]) {
  @heading("ELIGIBLE BIDS")
  for bid in eligible { @line("  {describe_bid(rules, bid)}") }
}

fn Page.add_standings(edit self, rules: Rules, standings: [Standing]) {
  places = places_to_show(standings)
  @add_ranking(rules, standings, places)
  @add_equal_totals(rules, standings)
  @add_arithmetic(rules, standings, places)
}

spec fn shows_every_difference(standings: [Standing], places: Size) -> Bool {
  every at in 1..standings.size {
    above = standings[at - 1].score.total
    below = standings[at].score.total
    if below.exact().is_below(above.exact()) { above.rounded(places) != below.rounded(places) }
  }
}

// Returns two decimal places, or as many as it takes for different totals to look different.
fn places_to_show(standings: [Standing]) -> Size {
  claim result >= 2 and shows_every_difference(standings, result)

  var places: Size = 2
  while hides_a_difference(standings, places) {
    // Each try rounds the totals afresh, so thousands of places can't be tried one at a time.
    places += max(1, places / 10)
  }

  places
}

fn hides_a_difference(standings: [Standing], places: Size) -> Bool {
  claim result or shows_every_difference(standings, places)

  for at in 1..standings.size {
    above = standings[at - 1].score.total
    below = standings[at].score.total
    if above.compare(below) != 0 and above.rounded(places) == below.rounded(places) { return true }
  }

  false
}

fn Page.add_ranking(edit self, rules: Rules, standings: [Standing], places: Size) {
  @heading("RANKING")
  var rows: List<List<Text>> = [["Place", "Bidder", "Price", "Total"]]
  for at, standing in standings {
    rows.push([
      if shares_its_place(standings, at) { "{standing.place} (tie)" } else { "{standing.place}" },
      standing.score.bid.bidder,
      money(rules, standing.score.price),
      standing.score.total.rounded(places),
    ])
  }

  @columns("  ", rows, [:left, :left, :right, :right])
}

// Bids that share a place are next to each other.
fn shares_its_place(standings: [Standing], at: Size) -> Bool {
  place = standings[at].place
  standings.get(at - 1)?.place == place or standings.get(at + 1)?.place == place
}

fn Page.add_equal_totals(edit self, rules: Rules, standings: [Standing]) {
  var notes = List<Text>()
  for at in 1..standings.size {
    above = standings[at - 1].score
    below = standings[at].score
    if above.total.compare(below.total) != 0 { continue }

    level = ranking.level_tie_breaks(above, below)
    notes.push(match rules.tie_breaks.get(level) {
      some(tie_break) =>
        "{above.bid.bidder} is ahead of {below.bid.bidder} by tie-break {level + 1}: "
          + describe_tie_break(tie_break)
      none => "{above.bid.bidder} ties with {below.bid.bidder}: no published rule separates them"
    })
  }

  if not notes.is_empty() { @heading("EXACTLY EQUAL TOTALS") }
  for note in notes { @line("  {note}") }
}

fn describe_tie_break(tie_break: TieBreak) -> Text {
  match tie_break {
    :lower_price => "lower price"
    :higher_mark(criterion) => "higher average mark for {criterion}"
    :earlier_receipt => "received earlier"
  }
}

// The value follows "=" if it's shown in full, and "≈" if it's rounded.
fn equation(label: Str, formula: Str, value: Fraction, places: Size) -> List<Text> {
  [label, formula, if value.fits_in(places) { "=" } else { "≈" }, value.rounded(places)]
}

fn Page.add_arithmetic(edit self, rules: Rules, standings: [Standing], places: Size) {
  @heading("ARITHMETIC")
  @line("  Price points = weight × lowest eligible price / price")
  if not rules.criteria.is_empty() {
    @line("  Other points = weight × average mark / maximum mark")
  }

  @add_legend(rules)
  for standing in standings {
    score = standing.score
    @line("")
    @line("  {describe_bid(rules, score.bid)}")
    @add_working(workings(rules, score, places))
  }
}

fn Page.add_quality_arithmetic(edit self, rules: Rules, qualified: [Bid]) {
  @heading("ARITHMETIC")
  @line("  Points = weight × average mark / maximum mark")
  @add_legend(rules)
  for bid in qualified {
    @line("")
    @line("  {describe_bid(rules, bid)}")
    @add_working(quality_workings(rules, bid))
  }
}

fn Page.add_legend(edit self, rules: Rules) {
  if not rules.criteria.is_empty() {
    @line("  Marks are from {rules.evaluators.join(", ")}, in that order.")
  }

  @line("  ≈ marks a figure that's rounded for display. Bids are compared by exact values.")
}

fn Page.add_working(edit self, rows: [List<Text>]) {
  @columns("    ", rows, [:left, :left, :left, :right])
}

fn workings(rules: Rules, score: Score, places: Size) -> List<List<Text>> {
  price = "{rules.price_weight} × {score.lowest_price.with_commas()} / {score.price.with_commas()}"
  var rows: List<List<Text>> = [equation("Price", price, score.price_points, places)]
  rows.append(criterion_rows(rules, score.quality, places))
  rows.push(equation("Total", "", score.total, places))
  rows
}

fn quality_workings(rules: Rules, bid: Bid) -> List<List<Text>> {
  quality = scoring.score_quality(rules, bid)
  criterion_rows(rules, quality, 2) + [equation("Quality", "", quality.points, 2)]
}

fn criterion_rows(rules: Rules, quality: Quality, places: Size) -> List<List<Text>> {
  var rows = List<List<Text>>()
  for at, criterion in rules.criteria {
    part = quality.criteria[at]
    marks = part.marks.map(mark => "{mark}").join(" + ")
    average = if part.marks.size == 1 { marks } else { "({marks}) / {part.marks.size}" }
    rows.push(
      equation(
        criterion.name,
        "{criterion.weight} × {average} / {criterion.max_mark}",
        part.points,
        places,
      )
    )
  }

  rows
}

fn Page.add_rejections(edit self, rules: Rules, rejections: [Rejection]) {
  @heading("REJECTED BIDS")
  if rejections.is_empty() { @line("  None.") }
  for rejection in rejections {
    @line("  {describe_bid(rules, rejection.bid)}")
    for reason in rejection.reasons {
      @line("    - {describe_reason(rules, rejection.bid, reason)}")
    }

    @add_unmatched(rules, rejection.bid)

    // A fact and a criterion may share a name, and then their slips read the same.
    for slip in Set.of(rejection.bid.slips.map(slip => slip.describe())) {
      @line("    It also {slip}")
    }

    for name in screening.unclear_facts_without_slips(rules, rejection.bid) {
      @line("    It also has a fact of the wrong kind: {describe_condition(rules, name)}")
    }

    if rejection.reasons.any(reason => reason is :below_minimum(_)) {
      @add_working(quality_workings(rules, rejection.bid))
    }
  }
}

// A misspelled name looks like something missing, so this shows the officer what wasn't matched.
fn Page.add_unmatched(edit self, rules: Rules, bid: Bid) {
  documents = bid.documents.filter(name => not rules.required_documents.any(known => known == name))
  facts = bid.facts.keys().filter(name => not rules.conditions.any((known, _) => known == name))
  unmatched = documents + facts
  if not unmatched.is_empty() {
    @line("    It also lists these, which the rules don't name: {unmatched.join(", ")}")
  }
}

fn describe_reason(rules: Rules, bid: Bid, reason: Reason) -> Text {
  match reason {
    :late => "Late: the deadline was {rules.deadline}"
    :missing_document(name) => "Missing document: {name}"
    :above_max_price => {
      price = bid.price else panic("only a bid with a price is too expensive")
      limit = rules.max_price else panic("a price is only above a published maximum")
      "Too expensive: {money(rules, price)} is above {money(rules, limit)}"
    }
    :unmet_condition(name) => {
      stated = if bid.facts.get(name) is some(fact) {
        "is {fact.describe()}"
      } else {
        "isn't stated"
      }

      "Condition not met: {describe_condition(rules, name)}, but {stated}"
    }
    :disqualified(ground) => "Disqualified: {ground}"
    :below_minimum(shortfall) => "Below the minimum: {describe_shortfall(rules, bid, shortfall)}"
  }
}

fn describe_shortfall(rules: Rules, bid: Bid, shortfall: Shortfall) -> Text {
  match shortfall {
    :low_mark(criterion) => {
      (_, average) = scoring.marks_and_average(rules, bid, criterion.name)
      "the average mark for {criterion.name} is {describe_gap(average, criterion.min_mark)}"
    }
    :low_quality => {
      points = scoring.score_quality(rules, bid).points
      "the quality points are {describe_gap(points, rules.min_quality)}"
    }
  }
}

fn describe_gap(value: Fraction, minimum: Number?) -> Text {
  least = minimum else panic("a bid only falls short of a published minimum")
  "{value.rounded_below(least.value, 2)}, and must be at least {least}"
}

fn describe_condition(rules: Rules, name: Name) -> Text {
  condition = rules.conditions.get(name) else panic("only the rules' conditions are judged")
  "{name} must be {condition.describe()}"
}

fn describe_low(percent: Percent) -> Text { "more than {percent}% below the other bids' average" }

fn Page.add_rules(edit self, rules: Rules) {
  @heading("PUBLISHED RULES")
  var rows: List<List<Text>> = [["Deadline", "{rules.deadline}"]]
  for document in rules.required_documents { rows.push(["Document", document]) }
  if rules.max_price is some(limit) { rows.push(["Max price", money(rules, limit)]) }
  for name, _ in rules.conditions { rows.push(["Condition", describe_condition(rules, name)]) }
  if rules.low_price_percent is some(percent) { rows.push(["Low price", describe_low(percent)]) }

  rows.push(["Weight {rules.price_weight}", "Price, in {rules.currency}"])
  for criterion in rules.criteria {
    rows.push(["Weight {criterion.weight}", "{criterion.name}, out of {criterion.max_mark}"])
  }

  for criterion in rules.criteria {
    if criterion.min_mark is some(least) {
      rows.push(["Minimum", "average mark of {least} for {criterion.name}"])
    }
  }

  if rules.min_quality is some(least) { rows.push(["Minimum", "{least} quality points"]) }
  if not rules.evaluators.is_empty() { rows.push(["Evaluators", rules.evaluators.join(", ")]) }
  for at, tie_break in rules.tie_breaks {
    rows.push(["Tie-break {at + 1}", describe_tie_break(tie_break)])
  }

  @columns("  ", rows, [])
}
