import ./samples { at, sample_bid, sample_rules }

fn reasons(bid: Bid) -> List<Reason> { reasons_to_reject(sample_rules(), bid) }

fn received_at(time: Str) -> Bid { Bid { ..sample_bid("A", "100"), received: at(time) } }

test "a bid is on time until the very instant of the deadline, in any time zone" {
  expect reasons(received_at("2027-01-05T12:00:00Z")) == []
  expect reasons(received_at("2027-01-05T13:00:00+01:00")) == []
  expect reasons(received_at("2027-01-05T12:00:00.000000001Z")) == [:late]
  expect reasons(received_at("2027-01-05T07:01:00-05:00")) == [:late]
  expect reasons(received_at("9999-12-31T23:59:59Z")) == [:late]
}

test "the maximum price itself is allowed" {
  expect reasons(sample_bid("A", "1000.00")) == []
  expect reasons(sample_bid("A", "1000.001")) == [:above_max_price]
}

test "every reason is given" {
  bid = Bid {
    ..sample_bid("A", "2000"),
    received: at("2027-01-06T00:00:00Z"),
    documents: ["Brochure"],
    disqualified: ["collusion", "seal broken"],
  }

  expect reasons(bid) == [
    :late,
    :missing_document("Form"),
    :missing_document("Bond"),
    :above_max_price,
    :disqualified("collusion"),
    :disqualified("seal broken"),
  ]
}
