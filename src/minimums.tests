import ./bids { Part, Slip }
import ./samples { number, sample_bid, sample_rules, with_mark }

// A sample bid has an average of 4 for both criteria, and 34 quality points.
fn with_minimums(method: Str, staff: Str, quality: Str) -> Rules {
  var rules = Rules { ..sample_rules(), min_quality: number(quality) }
  rules.criteria[0].min_mark = number(method)
  rules.criteria[1].min_mark = number(staff)
  rules
}

test "reaching a minimum exactly passes" {
  expect shortfalls(with_minimums("4", "4.00", "34"), sample_bid("A", "1")) == []
}

test "every shortfall is found, however small, with the criteria first" {
  hair = "0".repeat(30) + "1"
  rules = with_minimums("4.{hair}", "4.{hair}", "34.{hair}")
  expect shortfalls(rules, sample_bid("A", "1"))
    == [:low_mark(rules.criteria[0]), :low_mark(rules.criteria[1]), :low_quality]
}

test "it's the average that has to pass, and not each mark" {
  bid = with_mark(with_mark(sample_bid("A", "1"), "Method", "Ana", "0"), "Method", "Ben", "8")
  expect shortfalls(with_minimums("4", "4", "34"), bid) == []
}

test "a mark that's missing, off its scale or not asked for leaves no shortfall" {
  poor = sample_bid("A", "1")
  bid = each(
    with_mark(poor, "Staff", "Ana", none),
    with_mark(poor, "Staff", "Ana", "-1"),
    with_mark(poor, "Staff", "Ana", "5.01"),
    with_mark(poor, "Staff", "Eve", "1"),
    with_mark(poor, "Charm", "Ana", "1"),
  )
  expect shortfalls(with_minimums("10", "5", "60"), bid) == []
}

test "a slip leaves no shortfall only if it's in the marks" {
  part = each(Part.all)
  bid = Bid { ..sample_bid("A", "1"), slips: [Slip { part, fault: :given_twice("Ana") }] }
  expect shortfalls(with_minimums("10", "5", "60"), bid).size == if part == :marks { 0 } else { 3 }
}
