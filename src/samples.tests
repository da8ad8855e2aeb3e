// Rules and bids for tests to vary.
import time
import ./bids { Bid }
import ./number { Number }
import ./rules { Criterion, Deadline, Rules }

pub fn number(text: Str) -> Number { Number.read(text) else panic("that's a number") }

pub fn at(text: Str) -> time.Timestamp {
  time.Timestamp.parse(text) catch _ { panic("that's a time") }
}

pub fn sample_rules() -> Rules {
  Rules {
    title: "Test",
    currency: "EUR",
    deadline: Deadline { at: at("2027-01-05T12:00:00Z"), offset: 0 },
    required_documents: ["Form", "Bond"],
    max_price: number("1000"),
    price_weight: number("40"),
    criteria: [
      Criterion { name: "Method", weight: number("35"), max_mark: number("10") },
      Criterion { name: "Staff", weight: number("25"), max_mark: number("5") },
    ],
    evaluators: ["Ana", "Ben"],
  }
}

// Returns a bid that's eligible under `sample_rules`, if its price allows. Every mark is 4.
pub fn sample_bid(bidder: Str, price: Str) -> Bid {
  fours = Map<Text, Number?>.of_pairs([("Ana", number("4")), ("Ben", number("4"))])
  Bid {
    bidder,
    received: at("2027-01-05T09:00:00Z"),
    price: number(price),
    documents: ["Bond", "Form"],
    marks: Map.of_pairs([("Method", fours), ("Staff", fours)]),
  }
}

pub fn with_mark(take bid: Bid, criterion: Str, evaluator: Str, mark: Str?) -> Bid {
  bid.marks.get_or_insert(criterion, Map())[evaluator] = mark.map(text => number(text))
  bid
}
