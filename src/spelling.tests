import ./conditions { Condition }
import ./samples { number, sample_bid, sample_rules, with_mark }

fn matched(bid: Bid) -> Bid {
  var rules = sample_rules()
  rules.conditions["Région"] = Condition.one_of(["North", "South"])
  match_to_rules(rules, [bid])[0]
}

test "case, outer spaces and the way an accent is typed don't matter" {
  var bid = Bid { ..sample_bid("A", "1"), documents: ["FORM ", "Brochure"], marks: Map() }
  bid.facts["re\u{301}gion"] = Fact.text("south")
  found = matched(with_mark(bid, "method", " ANA", "7"))
  expect found.documents == ["Form", "Brochure"]
  expect found.facts.get("Région") == Fact.text("South")
  expect found.mark("Method", "Ana") == number("7")
}

test "one mark can't replace another by its spelling" {
  found = matched(with_mark(sample_bid("A", "1"), "Method", "ana", "7"))
  expect found.slips == [Slip { part: :marks, fault: :given_twice("Ana") }]
  expect found.mark("Method", "Ana") is none
}

test "a number that answers a one_of becomes a text, and meets the option that it spells" {
  condition = Condition.one_of(["9001"])
  var rules = sample_rules(), bid = sample_bid("A", "1")
  rules.conditions["Standard"] = condition
  bid.facts["Standard"] = Fact.number(number("9001"))
  found = match_to_rules(rules, [bid])[0]
  expect found.facts.get("Standard") == Fact.text("9001")
  expect condition.judge(found.facts.get("Standard")) == :met
}
