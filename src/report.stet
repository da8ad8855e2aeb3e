// Writes the report for the terminal. Nothing is decided here.
import ./evaluation { Evaluation, Outcome }
import ./obstacles
import ./qualification { Qualification }
import ./ranking { Standing }
import ./rules { Rules }
import ./report/arithmetic
import ./report/layout { Page, item }
import ./report/precision
import ./report/safe_text { safe }
import ./report/sections
import ./report/wording { describe_tie_break, low_price_item, money, obstacle_item }

// What the report has to say of each outcome, in the paragraph below its title.
spec fn announcement_of(rules: Rules, outcome: Outcome) -> [u8] {
  match outcome {
    :no_eligible_bid => "NO WINNER: no bid is eligible.\n".bytes
    :obstructed(obstacles) => "NO WINNER YET: nothing is scored until these are put right.\n".bytes
      + obstacles.flat_map(obstacle => obstacle_item(rules, obstacle).bytes)
    :unexplained(prices) => "NO WINNER YET: nothing is scored until these are put right.\n".bytes
      + prices.flat_map(low => low_price_item(rules, low).bytes)
    :tied(standings) => "NO WINNER: first place is a tie between these bids.\n".bytes
      + standings
        .filter(standing => standing.place == 1)
        .flat_map(leader => item(leader.score.bid.bidder).bytes)
    :won(standings) => "WINNER: ".bytes + safe(standings[0].score.bid.bidder).bytes + ['\n']
  }
}

pub fn write(rules: Rules, evaluated: Evaluation) -> Text {
  claim result.bytes.starts_with(
    safe(rules.title).bytes + "\n\n".bytes + announcement_of(rules, evaluated.outcome) + ['\n']
  )

  "{safe(rules.title)}\n\n{announce(rules, evaluated.outcome)}\n{details(rules, evaluated)}"
}

fn announce(rules: Rules, outcome: Outcome) -> Text {
  claim result.bytes == announcement_of(rules, outcome)

  match outcome {
    :no_eligible_bid => "NO WINNER: no bid is eligible.\n"
    :obstructed(obstacles) => {
      var text: Text = "NO WINNER YET: nothing is scored until these are put right.\n"
      for obstacle in obstacles { text.add(obstacle_item(rules, obstacle)) }
      text
    }
    :unexplained(prices) => {
      var text: Text = "NO WINNER YET: nothing is scored until these are put right.\n"
      for low in prices { text.add(low_price_item(rules, low)) }
      text
    }
    :tied(standings) => {
      var text: Text = "NO WINNER: first place is a tie between these bids.\n"
      for standing in standings {
        if standing.place == 1 { text.add(item(standing.score.bid.bidder)) }
      }

      text
    }
    :won(standings) => "WINNER: {safe(standings[0].score.bid.bidder)}\n"
  }
}

fn details(rules: Rules, evaluated: Evaluation) -> Text {
  var page = Page()
  match evaluated.outcome {
    :no_eligible_bid => {}
    :obstructed(_) | :unexplained(_) => sections.add_eligible(edit page, rules, evaluated.eligible)
    :tied(standings) | :won(standings) => add_standings(edit page, rules, standings)
  }

  sections.add_rejections(edit page, rules, evaluated.rejections)
  sections.add_rules(edit page, rules)
  page.text
}

// What the quality stage's report has to say, in the paragraph below its title.
spec fn finding_of(rules: Rules, judged: Qualification) -> [u8] {
  match judged.finding {
    :none_qualifies => "NO BID QUALIFIES.\n".bytes
    :not_ready(obstacles) => "NOT READY: open no price until these are put right.\n".bytes
      + obstacles.flat_map(obstacle => obstacle_item(rules, obstacle).bytes)
    :qualified => "QUALIFIED: open the prices of these bids.\n".bytes
      + judged.eligible.flat_map(bid => item(bid.bidder).bytes)
  }
}

pub fn write_quality(rules: Rules, judged: Qualification) -> Text {
  claim result.bytes.starts_with(
    safe(rules.title).bytes + "\n\n".bytes + finding_of(rules, judged) + ['\n']
  )

  "{safe(rules.title)}\n\n{announce_finding(rules, judged)}\n{quality_details(rules, judged)}"
}

fn announce_finding(rules: Rules, judged: Qualification) -> Text {
  claim result.bytes == finding_of(rules, judged)

  match judged.finding {
    :none_qualifies => "NO BID QUALIFIES.\n"
    :not_ready(obstacles) => {
      var text: Text = "NOT READY: open no price until these are put right.\n"
      for obstacle in obstacles { text.add(obstacle_item(rules, obstacle)) }
      text
    }
    :qualified => {
      var text: Text = "QUALIFIED: open the prices of these bids.\n"
      for bid in judged.eligible { text.add(item(bid.bidder)) }
      text
    }
  }
}

fn quality_details(rules: Rules, judged: Qualification) -> Text {
  var page = Page()
  match judged.finding {
    :none_qualifies => {}
    :not_ready(_) => sections.add_eligible(edit page, rules, judged.eligible)
    :qualified => if not rules.criteria.is_empty() {
      arithmetic.add_qualities(edit page, rules, judged.eligible)
    }
  }

  sections.add_rejections(edit page, rules, judged.rejections)
  sections.add_rules(edit page, rules)
  page.text
}

fn add_standings(edit page: Page, rules: Rules, standings: [Standing]) {
  places = precision.places_to_show(standings)
  add_ranking(edit page, rules, standings, places)
  add_equal_totals(edit page, rules, standings)
  arithmetic.add_scores(edit page, rules, standings, places)
}

fn add_ranking(edit page: Page, rules: Rules, standings: [Standing], places: Size) {
  page.heading("RANKING")
  var rows: List<List<Text>> = [["Place", "Bidder", "Price", "Total"]]
  for at, standing in standings {
    rows.push([
      if shares_its_place(standings, at) { "{standing.place} (tie)" } else { "{standing.place}" },
      standing.score.bid.bidder,
      money(rules, standing.score.price),
      standing.score.total.rounded(places),
    ])
  }

  page.columns("  ", rows, [:left, :left, :right, :right])
}

// Bids that share a place are next to each other.
fn shares_its_place(standings: [Standing], at: Size) -> Bool {
  place = standings[at].place
  standings.get(at - 1)?.place == place or standings.get(at + 1)?.place == place
}

fn add_equal_totals(edit page: Page, rules: Rules, standings: [Standing]) {
  var notes = List<Text>()
  for at in 1..standings.size {
    above = standings[at - 1].score
    below = standings[at].score
    if above.total.compare(below.total) != 0 { continue }

    level = ranking.level_tie_breaks(above, below)
    notes.push(match rules.tie_breaks.get(level) {
      some(tie_break) =>
        "{above.bid.bidder} is ahead of {below.bid.bidder} by tie-break {level + 1}: "
          + describe_tie_break(tie_break)
      none => "{above.bid.bidder} ties with {below.bid.bidder}: no published rule separates them"
    })
  }

  if not notes.is_empty() { page.heading("EXACTLY EQUAL TOTALS") }
  for note in notes { page.line("  {note}") }
}
