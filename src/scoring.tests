import ./samples { sample_bid, sample_rules, with_mark }

test "the cheapest bid gets all of the price's weight, and others a share" {
  scores = score_all(sample_rules(), [sample_bid("A", "300"), sample_bid("B", "100.00")])
  expect scores.map(score => score.price_points.rounded(6)) == ["13.333333", "40.000000"]
}

test "marks are averaged, and scaled to their weight" {
  bid = with_mark(with_mark(sample_bid("A", "1"), "Method", "Ana", "9.5"), "Staff", "Ben", "0")
  score = score_all(sample_rules(), [bid])[0]
  expect marks_and_average(sample_rules(), bid, "Method").1.rounded(3) == "6.750"
  expect marks_and_average(sample_rules(), bid, "Staff").1.rounded(3) == "2.000"
  expect score.quality.criteria.map(part => part.points.rounded(3)) == ["23.625", "10.000"]
  expect score.total.rounded(3) == "73.625"
}
