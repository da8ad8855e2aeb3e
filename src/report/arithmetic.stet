// Shows the working behind a bid's points.
import ../bids { Bid }
import ../fraction { Fraction }
import ../ranking { Standing }
import ../rules { Rules }
import ../scoring { Quality, Score }
import ./layout { Page }
import ./wording { describe_bid }

pub fn add_scores(edit page: Page, rules: Rules, standings: [Standing], places: Size) {
  page.heading("ARITHMETIC")
  page.line("  Price points = weight × lowest eligible price / price")
  if not rules.criteria.is_empty() {
    page.line("  Other points = weight × average mark / maximum mark")
  }

  add_legend(edit page, rules)
  for standing in standings {
    score = standing.score
    page.line("")
    page.line("  {describe_bid(rules, score.bid)}")
    add_working(edit page, workings(rules, score, places))
  }
}

pub fn add_qualities(edit page: Page, rules: Rules, qualified: [Bid]) {
  page.heading("ARITHMETIC")
  page.line("  Points = weight × average mark / maximum mark")
  add_legend(edit page, rules)
  for bid in qualified {
    page.line("")
    page.line("  {describe_bid(rules, bid)}")
    add_quality_working(edit page, rules, bid)
  }
}

pub fn add_quality_working(edit page: Page, rules: Rules, bid: Bid) {
  quality = scoring.score_quality(rules, bid)
  rows = criterion_rows(rules, quality, 2) + [equation("Quality", "", quality.points, 2)]
  add_working(edit page, rows)
}

fn add_legend(edit page: Page, rules: Rules) {
  if not rules.criteria.is_empty() {
    page.line("  Marks are from {rules.evaluators.join(", ")}, in that order.")
  }

  page.line("  ≈ marks a figure that's rounded for display. Bids are compared by exact values.")
}

fn add_working(edit page: Page, rows: [List<Text>]) {
  page.columns("    ", rows, [:left, :left, :left, :right])
}

fn workings(rules: Rules, score: Score, places: Size) -> List<List<Text>> {
  price = "{rules.price_weight} × {score.lowest_price.with_commas()} / {score.price.with_commas()}"
  var rows: List<List<Text>> = [equation("Price", price, score.price_points, places)]
  rows.append(criterion_rows(rules, score.quality, places))
  rows.push(equation("Total", "", score.total, places))
  rows
}

fn criterion_rows(rules: Rules, quality: Quality, places: Size) -> List<List<Text>> {
  var rows = List<List<Text>>()
  for at, criterion in rules.criteria {
    part = quality.criteria[at]
    marks = part.marks.map(mark => "{mark}").join(" + ")
    average = if part.marks.size == 1 { marks } else { "({marks}) / {part.marks.size}" }
    rows.push(
      equation(
        criterion.name,
        "{criterion.weight} × {average} / {criterion.max_mark}",
        part.points,
        places,
      )
    )
  }

  rows
}

// The value follows "=" if it's shown in full, and "≈" if it's rounded.
fn equation(label: Str, formula: Str, value: Fraction, places: Size) -> List<Text> {
  [label, formula, if value.fits_in(places) { "=" } else { "≈" }, value.rounded(places)]
}
