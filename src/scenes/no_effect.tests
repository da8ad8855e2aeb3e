// A rejected bid has no effect on the others, whatever it holds.
import server/scenarios
import ../model { Entry, Flaw, LowPercent, Minimums, Offer, Stage }
import ./generated { Offers, Ties }
import ./running { run_tender, with_tool, without_rejections }

// What a rejected bid might hold that would matter if it were eligible.
table Oddity     | from: Str      | to: Str {
  missing_mark   | `"Ben": 4`     | `"Ben": null`
  mark_off_scale | `"Ben": 5`     | `"Ben": 99`
  extra_mark     | `"Staff": {`   | `"Charm": {"Eve": 1}, "Staff": {"Eve": 1, `
  unclear_fact   | `"Claims": 2,` | `"Claims": "two",`
  other_spelling | `"Form"`       | `"FORM", "form", "Brochure"`
}

table OddPrice | text: Str {
  tiny         | "0.000000001"
  free         | "0"
  negative     | "-1"
  unknown      | "null"
  nearly_same  | "82.50000001"
  too_high     | "100.01"
}

test "taking a rejected bid out of the file changes nothing but the list of rejections" (
  offers: Offers,
  ties: Ties,
  offer: Offer,
  flaw: Flaw,
  price: OddPrice,
  oddities: Set<Oddity>,
  low: LowPercent,
  position: u8,
) with scenarios {
  // It has the name of a rival, if there is one.
  var rejected = Entry { bidder: "b0", offer: Offer { ..offer, flaws: (flaw, flaw) } }.json()
  rejected = rejected.replace("\"price\": {offer.price.text}", "\"price\": {price.text}")
  for oddity in oddities { rejected = rejected.replace(oddity.from, oddity.to) }

  absent = model.named(offers).map(entry => entry.json())
  var submitted = copy absent
  submitted.insert(Int(position) % (absent.size + 1), rejected)
  published = model.rules_file(ties)
  with_low_rule = model.rules_file(ties, low: low)
  with_tool(() => {
    run = run_tender(published, submitted)
    expect run.stdout.contains("\n  b0, received ") and run.stdout.contains("- {flaw.reason}\n")
    expect without_rejections(run) == without_rejections(run_tender(published, absent))
    expect without_rejections(run_tender(with_low_rule, submitted))
      == without_rejections(run_tender(with_low_rule, absent))
  })
}

test "the others fare as if a bid that falls short had never been submitted" (
  offers: Offers,
  ties: Ties,
  price: OddPrice,
  position: u8,
  stage: Stage,
) with scenarios {
  // It has the name of a rival, if there is one.
  offer = Offer { price: :lowest, method: :zero, is_early: true, is_shouted: false, flaws: none }
  poor = Entry { bidder: "b0", offer }.json().replace(`"price": 66`, "\"price\": {price.text}")
  minimums = each(Minimums { method: :four }, Minimums { quality: :middle })

  absent = model.named(offers).map(entry => entry.json())
  var submitted = copy absent
  submitted.insert(Int(position) % (absent.size + 1), poor)
  published = model.rules_file(ties, minimums)
  with_tool(() => {
    expect without_rejections(run_tender(published, submitted, stage))
      == without_rejections(run_tender(published, absent, stage))
  })
}
