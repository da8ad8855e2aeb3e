// Rules that can't be applied and layouts that are broken, and what the officer is told of them.
import server/scenarios
import ../model { Stage }
import ./running { refusal, run_example, run_tender, run_with_bids, run_with_rules, with_tool }
import ./tenders { bid_from, marked, rules_for }

test "rules that can't be applied are refused" with scenarios {
  with_tool(() => {
    expect run_with_rules(`"weight": 35`, `"weight": 34.99`)
      == refusal("changed.json: the weights add up to 99.99, and not to 100")
    expect run_with_rules(`"weight": 35`, `"weight": -35`)
      == refusal(`changed.json, line 13: "criteria[0].weight": can't be negative`)
    expect run_with_rules(`"max_mark": 5`, `"max_mark": 0`)
      == refusal(`changed.json, line 14: "criteria[1].max_mark": must be above zero`)
    expect run_with_rules(`"at_least": 1000000`, `"between": [9, 1]`)
      == refusal(`changed.json: conditions: "Insurance cover" can't be from 9 to 1`)
    expect run_with_rules(`"higher_mark": "Method"`, `"higher_mark": "Charm"`)
      == refusal(`changed.json: tie_breaks: "Charm" isn't one of the criteria`)
    expect run_with_rules(`"Ben"`, `"ana"`)
      == refusal(`changed.json: evaluators: "ana" is listed twice`)
    expect run_with_rules(`"Ana", "Ben", "Chidi"`, "")
      == refusal("changed.json, line 1: the criteria need at least one evaluator")
  })
}

test "weights above 100, and names that a bid couldn't tell apart, are refused" with scenarios {
  with_tool(() => {
    expect run_with_rules(`"weight": 35`, `"weight": 35.001`)
      == refusal("changed.json: the weights add up to 100.001, and not to 100")
    expect run_with_rules(`"Experience"`, `"method"`)
      == refusal(`changed.json: criteria: "method" is listed twice`)
    expect run_with_rules(`"Debarred"`, `"INSURANCE COVER"`)
      == refusal(`changed.json: conditions: "INSURANCE COVER" is listed twice`)
    expect run_with_rules(`"Tax certificate"`, `"form of tender"`)
      == refusal(`changed.json: required_documents: "form of tender" is listed twice`)
  })
}

test "the weights' sum is shown to all the places of the price's weight" with scenarios {
  published = rules_for(:one_evaluator).replace(`"price_weight": 40`, `"price_weight": "39.995"`)
  bids = [bid_from("Alder", "100000", [marked("8")])]
  with_tool(() => {
    expect run_tender(published, bids)
      == refusal("r.json: the weights add up to 99.995, and not to 100")
  })
}

test "a range may hold just one value" with scenarios {
  with_tool(() => {
    run = run_with_rules(`"at_least": 1000000`, `"between": [1000000, 1000000.0]`)
    expect run.stdout.contains("\nWINNER: Nordic Facility\n")
  })
}

test "a misspelled rule isn't ignored" with scenarios {
  with_tool(() => {
    expect run_with_rules("required_documents", "required_document") == refusal(
      `changed.json: "required_document": line 5: required_document isn't allowed here. `
        + "Did you mean required_documents?"
    )
  })
}

test "a deadline needs its offset from UTC" with scenarios {
  with_tool(() => {
    expect run_with_rules("+01:00", "").stderr.contains("must be a time with its offset")
  })
}

const one_test_advice =
  "must stand alone: a condition has one test, " + "and a range is written with between"

test "a condition with two bounds is told how to write a range" with scenarios {
  published = rules_for(:one_evaluator, [`"conditions": {"Staff": {"at_least": 3, "at_most": 9}}`])
  with_tool(() => {
    expect run_tender(published, [])
      == refusal(`r.json, line 1: "conditions.Staff.at_least": ` + one_test_advice)
  })
}

test "a condition with any two tests is told to have one, in either stage" with scenarios {
  tests = [
    ("at_least", "3"),
    ("at_most", "9"),
    ("between", "[3, 9]"),
    ("must_be", "true"),
    ("one_of", `["DE"]`),
  ]
  (name, value) = each(tests)
  stage = each(Stage.all)
  with_tool(
    () => for (other_name, other_value) in tests {
      condition = "\{\"{name}\": {value}, \"{other_name}\": {other_value}}"
      expect run_tender(
        rules_for(:one_evaluator, ["\"conditions\": \{\"Staff\": {condition}}"]),
        [],
        stage,
      ) == refusal("r.json, line 1: \"conditions.Staff.{name}\": {one_test_advice}")
    }
  )
}

test "a misspelled or repeated field of a bid isn't ignored" with scenarios {
  with_tool(() => {
    expect run_with_bids(`"price": 104500.00`, `"disqualifed": ["collusion"], "price": 104500.00`)
      == refusal(
        `changed.json: "[0].disqualifed": line 5: disqualifed isn't allowed here. `
          + "Did you mean disqualified?"
      )
    expect run_with_bids(`"Ana": 9`, `"Ana": 9, "Ana": 1`)
      == refusal(`changed.json, line 9: "[0].marks.Method.Ana": appears twice`)
  })
}

test "price_explained is true or false, even in a rejected bid and in the quality stage"
    with scenarios {
  price = each("98000.00", "41000.00")
  stage = each(Stage.all)
  with_tool(() => {
    for value in ["true", "false", "null", `"true"`, `"yes"`, "1", "[]"] {
      run = run_with_bids(price, "{price}, \"price_explained\": {value}", stage)
      if value == "true" or value == "false" {
        expect run == run_example(stage)
      } else {
        expect run.exit_code == 2 and run.stdout == "" and run.stderr.contains(".price_explained")
      }
    }
  })
}

test "a low_price_percent of true is told to be a number" with scenarios {
  with_tool(() => {
    expect run_tender(rules_for(:one_evaluator, [`"low_price_percent": true`]), []) == refusal(
      `r.json, line 1: "low_price_percent": must be a plain decimal number, such as 1250.50`
    )
  })
}

// These have a 1 at each place where a number is wanted.
const numbered_rules = `{"title": "T", "currency": "EUR", "deadline": "2027-01-05T12:00:00Z", `
  + `"max_price": 1, "low_price_percent": 1, "price_weight": 1, "min_quality": 1, `
  + `"conditions": {"A": {"at_least": 1}, "B": {"at_most": 1}, "C": {"between": [ 1, 1]}}, `
  + `"criteria": [{"name": "M", "weight": 1, "max_mark": 1, "min_mark": 1}], "evaluators": ["Ana"]}`

test "wherever a number is wanted, any other kind of value gets what a word does" with scenarios {
  in_rules = each(true, false)
  stage = each(Stage.all)
  file = if in_rules { numbered_rules } else { bid_from("A", "1", [marked("1")]) }
  with_tool(
    () => for at in 0..file.size {
      if not file[at..].starts_with(" 1") { continue }

      runs = [`"n/a"`, "true", "false", "[]", "[1]", `{}`, `{"a": 1}`].map(value => {
        changed = "{file[..at]}\n{value}\n{file[at + 2..]}"
        if in_rules {
          run_tender(changed, [], stage)
        } else {
          run_tender(rules_for(:one_evaluator), [changed], stage)
        }
      })

      for run in runs { expect run == runs[0] }
    }
  )
}

test "a null, and a value where a text is wanted, have messages of their own" with scenarios {
  with_tool(() => {
    expect run_with_rules("35", "null")
      == refusal(`changed.json, line 13: "criteria[0].weight": is null`)
    expect run_with_rules(`"EUR"`, "true")
      == refusal(`changed.json, line 3: "currency": must be a string`)
  })
}
