// Takes the bids from screening to a result.
import ./bids { Bid }
import ./low_prices { LowPrice, needs_explaining }
import ./marking
import ./minimums { falls_short, reaches_every_minimum }
import ./names
import ./obstacles { Obstacle, is_complete }
import ./ranking { Standing, beats, is_ranking }
import ./rules { Rules }
import ./scoring
import ./screening { Reason, is_eligible, reasons_to_reject }
import ./spelling { Vocabulary, match_to_rules }

pub data Rejection { bid: Bid, reasons: List<Reason> }

// Both `obstructed` and `unexplained` withhold the result until the officer puts something right.
pub type Outcome =
  | no_eligible_bid
  | obstructed(List<Obstacle>)
  | unexplained(List<LowPrice>)  // These are only looked for once there's no obstacle.
  | tied(List<Standing>)         // Several bids share first place.
  | won(List<Standing>)          // The first is the winner.

pub data Evaluation { eligible: List<Bid>, rejections: List<Rejection>, outcome: Outcome }

pub spec fn is_screening_of(
  eligible: [Bid],
  rejections: [Rejection],
  rules: Rules,
  bids: [Bid],
) -> Bool {
  identical(eligible, bids.filter(bid => is_eligible(rules, bid)))
    and identical(
      rejections.map(rejection => rejection.bid),
      bids.filter(bid => not is_eligible(rules, bid)),
    )
    and every rejection in rejections {
      every reason: Reason {
        rejection.reasons.has(reason) == screening.applies(reason, rules, rejection.bid)
      }
    }
}

// Returns the eligible bids and the rejected ones, each in the order that they were given.
pub fn screen(rules: Rules, bids: [Bid]) -> (List<Bid>, List<Rejection>) {
  claim is_screening_of(result.0, result.1, rules, bids)

  var eligible = List<Bid>(), rejections = List<Rejection>()
  for bid in bids {
    reasons = reasons_to_reject(rules, bid)
    if reasons.is_empty() {
      eligible.push(bid)
    } else {
      rejections.push(Rejection { bid, reasons })
    }
  }

  (eligible, rejections)
}

// A slip in an eligible bid refuses the file before it gets this far.
pub spec fn is_up_to_standard(rules: Rules, bid: Bid) -> Bool {
  marking.is_fully_marked(rules, bid)
    and not falls_short(rules, bid)
    and if bid.slips.is_empty() { reaches_every_minimum(rules, bid) }
}

pub proof fn unhindered_bids_are_up_to_standard(rules: Rules, eligible: [Bid]) {
  require every bid in eligible { is_eligible(rules, bid) }
  require every obstacle: Obstacle {
    obstacle.problem is :no_usable_price or not obstacles.is_real(obstacle, rules, eligible)
  }

  claim every bid in eligible { is_up_to_standard(rules, bid) } by {
    obstacles.marks_are_in_order_or_reported(rules, eligible, bid)
  }
}

pub fn evaluate(rules: Rules, bids: [Bid]) -> Evaluation {
  claim is_screening_of(result.eligible, result.rejections, rules, bids)
  claim identical(result.outcome, decide(rules, result.eligible))

  // The contract never goes to a bid that was late or disqualified, or that another outscored.
  claim if result.outcome is :won(standings) {
    standings.size > 0
      and standings[0].score.bid.received <= rules.deadline.at
      and standings[0].score.bid.disqualified.is_empty()
      and every other in standings {
        not standings[0].score.total.exact().is_below(other.score.total.exact())
      }
  }

  // No bid gets ranked below a minimum, not even by having marks that couldn't be judged.
  claim if result.outcome is :won(standings) | :tied(standings) {
    every standing in standings { is_up_to_standard(rules, standing.score.bid) }
  }

  // No winner or tie is named while an eligible bid's low price is unexplained.
  claim if result.outcome is :won(_) | :tied(_) {
    every at in 0..result.eligible.size { not needs_explaining(rules, result.eligible, at) }
  }

  (eligible, rejections) = screen(rules, bids)
  outcome = decide(rules, eligible)
  if outcome is :won(standings) | :tied(standings) {
    proof unhindered_bids_are_up_to_standard(rules, eligible)
  }

  Evaluation { eligible, rejections, outcome }
}

// Taking a rejected bid away changes nothing for the others: no score, place or winner.
pub proof fn rejected_bid_has_no_effect(rules: Rules, earlier: [Bid], rejected: Bid, later: [Bid]) {
  require not is_eligible(rules, rejected), earlier.size + later.size < Size.max_items()
  claim if evaluate(rules, earlier + [rejected] + later) returns submitted {
    if evaluate(rules, earlier + later) returns absent {
      identical(submitted.outcome, absent.outcome)
    }
  }

  // Both lists leave the same eligible bids.
  filter_join(earlier, later, bid => is_eligible(rules, bid))
}

// The same holds of the bids as the file spells them, before their names are matched to the rules.
pub proof fn rejected_entry_has_no_effect(
  rules: Rules,
  earlier: [Bid],
  rejected: Bid,
  later: [Bid],
) {
  require earlier.size + later.size < Size.max_items()
  require not is_eligible(rules, Vocabulary.of(rules).matched(rejected))
  claim if match_to_rules(rules, earlier + [rejected] + later) returns with_it
      and match_to_rules(rules, earlier + later) returns without_it
      and evaluate(rules, with_it) returns submitted
      and evaluate(rules, without_it) returns absent {
    identical(submitted.outcome, absent.outcome)
  }

  if match_to_rules(rules, earlier + [rejected] + later) returns with_it
      and match_to_rules(rules, earlier + later) returns without_it {
    at = earlier.size

    // So the two matched lists differ only by the rejected bid.
    prove identical(with_it, without_it[..at] + [with_it[at]] + without_it[at..])
    rejected_bid_has_no_effect(rules, without_it[..at], with_it[at], without_it[at..])
  }
}

// Neither the rule for low prices nor an explanation has any part in rejecting a bid.
pub proof fn low_price_never_rejects(rules: Rules, bid: Bid, is_explained: Bool) {
  claim is_eligible(rules, bid) == is_eligible(
    Rules { ..rules, low_price_percent: none },
    Bid { ..bid, price_explained: is_explained },
  )
}

// Any scores and places that are given are the right ones for the same tender without that rule.
pub proof fn low_price_changes_no_score(rules: Rules, bids: [Bid]) {
  claim if evaluate(rules, bids) returns evaluated
      and evaluated.outcome is :won(standings) | :tied(standings) {
    are_right(standings, Rules { ..rules, low_price_percent: none }, evaluated.eligible)
  }

  if evaluate(rules, bids) returns evaluated
      and evaluated.outcome is :won(standings) | :tied(standings) {
    prove every standing in standings {
      scoring.is_right(
        standing.score,
        Rules { ..rules, low_price_percent: none },
        evaluated.eligible,
      )
    } by {
      scoring.low_price_rule_is_no_part_of_a_score(standing.score, rules, evaluated.eligible)
    }
  }
}

// This never sees a rejected bid, which is why one can't affect the others.
fn decide(rules: Rules, eligible: [Bid]) -> Outcome {
  claim (result is :no_eligible_bid) == eligible.is_empty()
  claim (result is :obstructed(_))
    == (eligible.size > 0 and obstacles.find(rules, eligible).size > 0)
  claim if result is :obstructed(found) { identical(found, obstacles.find(rules, eligible)) }

  // Any real obstacle withholds the result. They're all listed, and no false one is.
  claim every obstacle: Obstacle {
    (result is :obstructed(found) and found.has(obstacle))
      == obstacles.is_real(obstacle, rules, eligible)
  }

  // If there's none, low prices withhold it, and just those that need explaining are listed.
  claim (result is :unexplained(_))
    == (result is not :obstructed(_)
      and any at in 0..eligible.size { needs_explaining(rules, eligible, at) })
  claim if result is :unexplained(low) {
    low_prices.are_unexplained(low, rules, eligible, eligible.size)
  }

  claim if result is :won(standings) {
    are_right(standings, rules, eligible)
      and standings.size > 0
      and every i in 1..standings.size { beats(standings[0].score, standings[i].score) }
  }

  claim if result is :tied(standings) {
    are_right(standings, rules, eligible)
      and standings.size > 1
      and standings[0].place == 1
      and standings[1].place == 1
  }

  // No supplier is ranked twice under spellings that match.
  claim if result is :won(standings) | :tied(standings) {
    obstacles.are_from_different_suppliers(standings.map(standing => standing.score.bid))
  }

  if eligible.is_empty() { return :no_eligible_bid }
  found = obstacles.find(rules, eligible)
  if not found.is_empty() { return :obstructed(found) }
  low = low_prices.find_unexplained(rules, eligible)
  if not low.is_empty() { return :unexplained(low) }

  standings = score_and_rank(rules, eligible)
  proof obstacles.second_bid_is_never_missed(rules, eligible)
  spec ranked = standings.map(standing => standing.score.bid)
  proof permutation_all_pairs(
    ranked,
    eligible,
    (a, b) => names.key(a.bidder) != names.key(b.bidder),
  )
  if standings.size > 1 and standings[1].place == 1 { :tied(standings) } else { :won(standings) }
}

fn score_and_rank(rules: Rules, eligible: [Bid]) -> List<Standing> {
  proved require eligible.size > 0, every bid in eligible { is_complete(rules, bid) }
  claim are_right(result, rules, eligible) and result.size == eligible.size

  scores = scoring.score_all(rules, eligible)
  spec unranked = scores
  standings = ranking.rank(scores)
  spec ranked = standings.map(standing => standing.score)
  proof permutation_map(ranked, unranked, score => score.bid)
  prove identical(ranked.map(score => score.bid), standings.map(standing => standing.score.bid))
  proof permutation_all(ranked, unranked, score => scoring.is_right(score, rules, eligible))
  standings
}

// Each eligible bid is complete, stands exactly once, and has the right score and place.
spec fn are_right(standings: [Standing], rules: Rules, eligible: [Bid]) -> Bool {
  (every bid in eligible { is_complete(rules, bid) })
    and is_permutation(standings.map(standing => standing.score.bid), eligible)
    and (every standing in standings { scoring.is_right(standing.score, rules, eligible) })
    and is_ranking(standings)
}
