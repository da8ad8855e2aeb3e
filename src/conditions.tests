fn verdict(condition: Str, fact: Str) -> Verdict {
  json.decode_strict<Condition>(condition).judge(json.decode_strict<Fact>(fact))
}

test "a bound is met by its own value, and missed by any less" {
  expect verdict(`{"at_least": 3}`, "3.0") == :met
  expect verdict(`{"at_least": 3}`, "2.99999999999999999999") == :unmet
  expect verdict(`{"at_most": -1}`, "-1") == :met
  expect verdict(`{"at_most": -1}`, "0") == :unmet
  expect verdict(`{"between": [5, 250]}`, each("5", "250")) == :met
  expect verdict(`{"between": [5, 250]}`, each("4", "250.5")) == :unmet
}

test "a must_be or a one_of is only met by an answer that it names" {
  expect verdict(`{"must_be": false}`, "false") == :met
  expect verdict(`{"must_be": false}`, "true") == :unmet
  expect verdict(`{"one_of": ["DE", "FR"]}`, `"FR"`) == :met
  expect verdict(`{"one_of": ["DE", "FR"]}`, `"US"`) == :unmet
}

test "quotes around a number make no difference" {
  expect verdict(`{"at_least": 3}`, `"5"`) == :met
}

test "a fact of the wrong kind is unclear" {
  expect verdict(`{"at_least": 3}`, each(`"five"`, `"5,000"`, "true")) == :unclear
  expect verdict(`{"must_be": false}`, each(`"no"`, "0")) == :unclear
  expect verdict(`{"one_of": ["1"]}`, "true") == :unclear
}

test "a fact that isn't stated meets nothing" {
  expect Condition.must_be(false).judge(none) == :unmet
}
