import ./conditions { Condition, Fact }
import ./samples { number, sample_bid, sample_rules, with_mark }

fn problems(bid: Bid) -> List<Problem> {
  find(sample_rules(), [bid]).map(obstacle => obstacle.problem)
}

test "a price has to be above zero" {
  expect problems(sample_bid("A", each("0", "-5"))) == [:no_usable_price]
  expect problems(Bid { ..sample_bid("A", "1"), price: none }) == [:no_usable_price]
}

test "a fact of the wrong kind is pointed out" {
  var rules = sample_rules(), bid = sample_bid("A", "1")
  rules.conditions["Years"] = Condition.at_least(number("3"))
  bid.facts["Years"] = Fact.text("five")
  expect find(rules, [bid]) == [Obstacle { bidder: "A", problem: :unclear_fact("Years") }]
}

test "a supplier can't have two eligible bids" {
  expect find(sample_rules(), [sample_bid("Acme", "1"), sample_bid("ACME ", "2")])
    == [Obstacle { bidder: "ACME ", problem: :second_bid }]
}

test "a supplier's later bids are found wherever they are in the file" {
  bids = ["Café", "Cafés", "Bolt", "cafe\u{301}", "bolt"].map(name => sample_bid(name, "1"))
  expect find(sample_rules(), bids[..3]) == []
  expect find(sample_rules(), bids).map(obstacle => obstacle.bidder) == ["cafe\u{301}", "bolt"]
}
