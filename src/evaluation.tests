import sim
import ./fraction { Fraction }
import ./report/full_run
import ./rules { TieBreak }
import ./samples { at, sample_bid, sample_rules, with_mark }

// There are few values of each kind, so that ties are common. 82.5 against 100 costs the same
// seven points as four marks for Method from one evaluator.
table Price | text: Str | halves: Int {
  lowest    | "66"      | 132
  low       | "82.5"    | 165
  high      | "100.00"  | 200
}

table Mark | value: Int {
  zero     | 0
  four     | 4
  eight    | 8
}

type Flaw = late | no_bond | disqualified | too_expensive
type Tie = price | method | time

data Sketch { price: Price, method: Mark, is_early: Bool, flaw: Flaw? }

fn to_bid(bidder: Str, sketch: Sketch) -> Bid {
  var bid = sample_bid(bidder, sketch.price.text)
  bid = with_mark(bid, "Method", "Ana", "{sketch.method.value}")
  if sketch.is_early { bid.received = at("2027-01-01T00:00:00Z") }
  if sketch.flaw is some(flaw) { spoil(edit bid, flaw) }
  bid
}

fn spoil(edit bid: Bid, flaw: Flaw) {
  match flaw {
    :late => bid.received = at("2027-01-05T12:00:01Z")
    :no_bond => bid.documents = ["Form"]
    :disqualified => bid.disqualified = ["collusion"]
    :too_expensive => bid.price = samples.number("1000.01")
  }
}

fn to_bids(sketches: [Sketch]) -> List<Bid> {
  List.filled_by(sketches.size, index => to_bid("B{index}", sketches[index]))
}

fn to_rules(ties: [Tie]) -> Rules {
  tie_breaks = ties.map(tie => match tie {
    :price => TieBreak.lower_price
    :method => TieBreak.higher_mark("Method")
    :time => TieBreak.earlier_receipt
  })

  Rules { ..sample_rules(), tie_breaks }
}

// The model counts in parts of a point, of a size that makes every total whole.
const parts = 4 * 132 * 165 * 200

// Returns the total, and then a number for each tie-break. The greater list wins.
fn model_key(sketch: Sketch, lowest: Int, ties: [Tie]) -> List<Int> {
  price_points = parts * 40 * lowest / sketch.price.halves
  method_points = parts * 35 * (sketch.method.value + 4) / 2 / 10
  var key: List<Int> = [price_points + method_points + parts * 20]
  for tie in ties {
    key.push(match tie {
      :price => -sketch.price.halves
      :method => sketch.method.value
      :time => Int(sketch.is_early)
    })
  }

  key
}

test "the result matches a plain model" (sketches: List<Sketch>, ties: List<Tie>) {
  evaluated = evaluate(to_rules(ties), to_bids(sketches))
  eligible = sketches.filter(sketch => sketch.flaw is none)
  expect evaluated.rejections.size == sketches.size - eligible.size
  lowest = eligible.map(sketch => sketch.price.halves).min() else {
    expect evaluated.outcome is :no_eligible_bid
    return
  }

  :won(standings) | :tied(standings) = evaluated.outcome else panic("the bids are complete")
  expect standings.size == eligible.size
  var leaders = 0
  for index, sketch in sketches {
    if sketch.flaw is not none { continue }
    key = model_key(sketch, lowest, ties)
    place = 1 + eligible.count(other => model_key(other, lowest, ties) > key)
    standing = standings.first_where(found => found.score.bid.bidder == "B{index}")
      else panic("every eligible bid is ranked")
    expect standing.place == place
    expect standing.score.total.mul(Fraction.of(parts)).compare(Fraction.of(key[0])) == 0
    if place == 1 { leaders += 1 }
  }

  expect (evaluated.outcome is :won(_)) == (leaders == 1)
}

// Returns the report down to where it lists the rejected bids.
fn result_text(rules: Rules, bids: [Bid]) -> Text {
  text = full_run.write(rules, evaluate(rules, bids))
  text.cut_text("\nREJECTED BIDS\n").0
}

table RejectedPrice | text: Str {
  tiny              | "0.000000001"
  free              | "0"
  negative          | "-1"
  nearly_same       | "82.50000001"
}

test "a rejected bid doesn't change one character of the result" (
  sketches: List<Sketch>,
  ties: List<Tie>,
  price: RejectedPrice,
  flaw: Flaw,
) {
  // It also has a rival's name, a missing mark, one off the scale and one that wasn't asked for.
  var rejected = with_mark(sample_bid("B0", price.text), "Method", "Ana", none)
  rejected = with_mark(with_mark(rejected, "Staff", "Ana", "99"), "Charm", "Eve", "1")
  spoil(edit rejected, flaw)

  var bids = to_bids(sketches)
  without = result_text(to_rules(ties), bids)
  bids.insert(Sim.below(bids.size + 1), rejected)
  expect result_text(to_rules(ties), bids) == without
}
