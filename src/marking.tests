import ./samples { sample_bid, sample_rules, with_mark }

fn problems(bid: Bid) -> List<MarkProblem> { find_problems(sample_rules(), bid) }

test "marks of 0 and of the maximum are in order" {
  expect problems(with_mark(sample_bid("A", "0.01"), "Staff", "Ana", each("0", "5.0"))) == []
}

test "a mark is missing if it's left out or null" {
  var bid = with_mark(sample_bid("A", "1"), "Method", "Ben", none)
  _ = bid.marks.swap_remove("Staff")
  expect problems(bid) == [
    :missing_mark("Method", "Ben"),
    :missing_mark("Staff", "Ana"),
    :missing_mark("Staff", "Ben"),
  ]
}

test "a mark outside its scale is pointed out" {
  bid = with_mark(sample_bid("A", "1"), "Staff", "Ana", each("-0.1", "5.01"))
  expect problems(bid) == [:mark_out_of_range(sample_rules().criteria[1], "Ana")]
}

test "a mark that the rules don't ask for is pointed out" {
  bid = with_mark(with_mark(sample_bid("A", "1"), "Staff", "Eve", "5"), "Charm", "Ana", "5")
  expect problems(bid) == [:unexpected_mark("Staff", "Eve"), :unexpected_mark("Charm", "Ana")]
}

test "a null where no mark is asked for holds nothing up" {
  expect problems(with_mark(sample_bid("A", "1"), each("Staff", "Charm"), "Eve", none)) == []
}
