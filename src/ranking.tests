import ./samples { sample_bid, sample_rules, with_mark }
import ./bids { Bid }
import ./rules { Rules }

fn places(rules: Rules, bids: [Bid]) -> Text {
  rank(scoring.score_all(rules, bids))
    .map(standing => "{standing.place} {standing.score.bid.bidder}")
    .join(", ")
}

test "bids that tie share a place, and stay in the order that they were given" {
  bids = [
    sample_bid("D", "300"),
    sample_bid("B", "200"),
    sample_bid("A", "100"),
    sample_bid("C", "200.0"),
  ]
  expect places(sample_rules(), bids) == "1 A, 2 B, 2 C, 4 D"
}

test "a difference that no float could hold still decides" {
  bids = [sample_bid("B", "100.000000000000000000000001"), sample_bid("A", "100")]
  expect places(sample_rules(), bids) == "1 A, 2 B"
}

// Seven points more for Method make up for the seven that 82.5 / 100 loses on price.
test "different prices and marks can make a true tie" {
  dearer = with_mark(sample_bid("A", "100"), "Method", "Ana", "8")
  expect places(sample_rules(), [dearer, sample_bid("B", "82.5")]) == "1 A, 1 B"
}
