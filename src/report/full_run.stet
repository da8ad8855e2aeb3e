// Writes the report of a full run. Nothing is decided here.
import ../evaluation { Evaluation, Outcome }
import ../obstacles
import ../ranking { Standing }
import ../rules { Rules }
import ./arithmetic
import ./layout { Page, item }
import ./precision
import ./safe_text { safe }
import ./sections
import ./wording { describe_tie_break, low_price_item, money, obstacle_item }

// What the report has to say of each outcome, in the paragraph below its title.
spec fn announcement_of(rules: Rules, outcome: Outcome) -> [u8] {
  match outcome {
    :no_eligible_bid => "NO WINNER: no bid is eligible.\n".bytes
    :obstructed(obstacles) => "NO WINNER YET: nothing is scored until these are put right.\n".bytes
      + obstacles.flat_map(obstacle => obstacle_item(rules, obstacle).bytes)
    :unexplained(prices) => "NO WINNER YET: nothing is scored until these are put right.\n".bytes
      + prices.flat_map(low => low_price_item(rules, low).bytes)
    :tied(standings) => "NO WINNER: first place is a tie between these bids.\n".bytes
      + standings
        .filter(standing => standing.place == 1)
        .flat_map(leader => item(leader.score.bid.bidder).bytes)
    :won(standings) => "WINNER: ".bytes + safe(standings[0].score.bid.bidder).bytes + ['\n']
  }
}

pub fn write(rules: Rules, evaluated: Evaluation) -> Text {
  claim result.bytes.starts_with(
    safe(rules.title).bytes + "\n\n".bytes + announcement_of(rules, evaluated.outcome) + ['\n']
  )

  "{safe(rules.title)}\n\n{announce(rules, evaluated.outcome)}\n{details(rules, evaluated)}"
}

fn announce(rules: Rules, outcome: Outcome) -> Text {
  claim result.bytes == announcement_of(rules, outcome)

  match outcome {
    :no_eligible_bid => "NO WINNER: no bid is eligible.\n"
    :obstructed(obstacles) => {
      var text: Text = "NO WINNER YET: nothing is scored until these are put right.\n"
      for obstacle in obstacles { text.add(obstacle_item(rules, obstacle)) }
      text
    }
    :unexplained(prices) => {
      var text: Text = "NO WINNER YET: nothing is scored until these are put right.\n"
      for low in prices { text.add(low_price_item(rules, low)) }
      text
    }
    :tied(standings) => {
      var text: Text = "NO WINNER: first place is a tie between these bids.\n"
      for standing in standings {
        if standing.place == 1 { text.add(item(standing.score.bid.bidder)) }
      }

      text
    }
    :won(standings) => "WINNER: {safe(standings[0].score.bid.bidder)}\n"
  }
}

fn details(rules: Rules, evaluated: Evaluation) -> Text {
  var page = Page()
  match evaluated.outcome {
    :no_eligible_bid => {}
    :obstructed(_) | :unexplained(_) => sections.add_eligible(edit page, rules, evaluated.eligible)
    :tied(standings) | :won(standings) => add_standings(edit page, rules, standings)
  }

  sections.add_rejections(edit page, rules, evaluated.rejections)
  sections.add_rules(edit page, rules)
  page.text
}

fn add_standings(edit page: Page, rules: Rules, standings: [Standing]) {
  places = precision.places_to_show(standings)
  add_ranking(edit page, rules, standings, places)
  add_equal_totals(edit page, rules, standings)
  arithmetic.add_scores(edit page, rules, standings, places)
}

fn add_ranking(edit page: Page, rules: Rules, standings: [Standing], places: Size) {
  page.heading("RANKING")
  var rows: List<List<Text>> = [["Place", "Bidder", "Price", "Total"]]
  for at, standing in standings {
    rows.push([
      if shares_its_place(standings, at) { "{standing.place} (tie)" } else { "{standing.place}" },
      standing.score.bid.bidder,
      money(rules, standing.score.price),
      standing.score.total.rounded(places),
    ])
  }

  page.columns("  ", rows, [:left, :left, :right, :right])
}

// Bids that share a place are next to each other.
fn shares_its_place(standings: [Standing], at: Size) -> Bool {
  place = standings[at].place
  standings.get(at - 1)?.place == place or standings.get(at + 1)?.place == place
}

fn add_equal_totals(edit page: Page, rules: Rules, standings: [Standing]) {
  var notes = List<Text>()
  for at in 1..standings.size {
    above = standings[at - 1].score
    below = standings[at].score
    if above.total.compare(below.total) != 0 { continue }

    level = ranking.level_tie_breaks(above, below)
    notes.push(match rules.tie_breaks.get(level) {
      some(tie_break) =>
        "{above.bid.bidder} is ahead of {below.bid.bidder} by tie-break {level + 1}: "
          + describe_tie_break(tie_break)
      none => "{above.bid.bidder} ties with {below.bid.bidder}: no published rule separates them"
    })
  }

  if not notes.is_empty() { page.heading("EXACTLY EQUAL TOTALS") }
  for note in notes { page.line("  {note}") }
}
