import ./samples { at, sample_bid, sample_rules, with_mark }
import ./bids { Bid }
import ./rules { Rules, TieBreak }

fn places(rules: Rules, bids: [Bid]) -> Text {
  rank(scoring.score_all(rules, bids))
    .map(standing => "{standing.place} {standing.score.bid.bidder}")
    .join(", ")
}

test "bids that tie share a place, and stay in the order that they were given" {
  bids = [
    sample_bid("D", "300"),
    sample_bid("B", "200"),
    sample_bid("A", "100"),
    sample_bid("C", "200.0"),
  ]
  expect places(sample_rules(), bids) == "1 A, 2 B, 2 C, 4 D"
}

test "a difference that no float could hold still decides" {
  bids = [sample_bid("B", "100.000000000000000000000001"), sample_bid("A", "100")]
  expect places(sample_rules(), bids) == "1 A, 2 B"
}

// Seven points more for Method make up for the seven that 82.5 / 100 loses on price.
test "different prices and marks can make a true tie" {
  dearer = with_mark(sample_bid("A", "100"), "Method", "Ana", "8")
  expect places(sample_rules(), [dearer, sample_bid("B", "82.5")]) == "1 A, 1 B"
}

// All three have the same total. A has the best Method, B and C are cheaper, and C came first.
fn level_bids() -> List<Bid> {
  [
    with_mark(sample_bid("A", "100"), "Method", "Ana", "8"),
    sample_bid("B", "82.5"),
    Bid { ..sample_bid("C", "82.5"), received: at("2027-01-05T09:59:59.999999999+01:00") },
  ]
}

fn with_tie_breaks(tie_breaks: List<TieBreak>) -> Rules { Rules { ..sample_rules(), tie_breaks } }

test "each tie-break separates the bids that it can, and leaves the rest tied" {
  expect places(with_tie_breaks([:lower_price]), level_bids()) == "1 B, 1 C, 3 A"
  expect places(with_tie_breaks([:higher_mark("Method")]), level_bids()) == "1 A, 2 B, 2 C"
  expect places(with_tie_breaks([:higher_mark("Staff")]), level_bids()) == "1 A, 1 B, 1 C"
  expect places(with_tie_breaks([:earlier_receipt]), level_bids()) == "1 C, 2 A, 2 B"
}

test "tie-breaks apply in their published order" {
  expect places(with_tie_breaks([:lower_price, :earlier_receipt]), level_bids()) == "1 C, 2 B, 3 A"
  expect places(with_tie_breaks([:higher_mark("Method"), :earlier_receipt]), level_bids())
    == "1 A, 2 C, 3 B"
}

test "a tie-break never outweighs a higher total" {
  bids = [sample_bid("B", "82.5"), with_mark(sample_bid("A", "100"), "Method", "Ana", "8.0000001")]
  expect places(with_tie_breaks([:lower_price]), bids) == "1 A, 2 B"
}
