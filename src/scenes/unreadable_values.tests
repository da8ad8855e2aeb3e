// A value that's unreadable or given twice refuses the file only if its bid is eligible.
import server/scenarios
import ../model { Entry, Flaw, Offer }
import ./generated { Junk, Offers }
import ./running {
  example_rules, refusal, run_example, run_tender, run_with_bids, with_tool, without_rejections,
}
import ./tenders { bid_from, just_late }

test "a bid that can't be read is pointed out" with scenarios {
  with_tool(() => {
    expect run_with_bids("104500.00", `"104,500"`) == refusal(
      `changed.json: the bid from Brightway Ltd can't be read at "price": `
        + "must be a plain decimal number, such as 1250.50"
    )
    expect run_with_bids("8.5", `"8,5"`) == refusal(
      `changed.json: the bid from Brightway Ltd can't be read at "marks.Method.Chidi": `
        + "must be a plain decimal number, such as 1250.50"
    )
  })
}

test "a fact that's null, or given both ways, doesn't reject a bid" with scenarios {
  with_tool(() => {
    expect run_with_bids("false", "null") == refusal(
      `changed.json: the bid from Brightway Ltd can't be read at "facts.Debarred": `
        + "must be true, false, a text or a plain decimal number"
    )
    expect run_with_bids("false", each(`true, "debarred": false`, `false, "debarred": true`))
      == refusal(`changed.json: the bid from Brightway Ltd gives "Debarred" twice`)
  })
}

test "a value that can't be read in a rejected bid doesn't hold up the others" with scenarios {
  with_tool(() => {
    run = if each(true, false) {
      run_with_bids("41000.00", `"n/a"`)
    } else {
      run_with_bids(`"Insurance cover": 250000`, `"Insurance cover": 1, "insurance cover": 2`)
    }

    expect run.exit_code == 0
    expect without_rejections(run) == without_rejections(run_example())
  })
}

test "a rejection shows what couldn't be read, since that may hide a reason" with scenarios {
  with_tool(() => {
    expect run_with_bids("41000.00", `"n/a", "marks": null`).stdout.contains("""
          - Condition not met: Debarred must be false, but isn't stated
          It also can't be read at "price": must be a plain decimal number, such as 1250.50
          It also can't be read at "marks": is null
      """)
  })
}

test "a name that's given twice as a fact and as a criterion is pointed out once" with scenarios {
  with_tool(() => {
    twice = bid_from(
      "A",
      none,
      [`"facts": {"Method": true, "METHOD": true}`, `"marks": {"Method": {}, "METHOD": {}}`],
      just_late,
    )
    run = run_tender(example_rules.replace("Debarred", "Method"), [twice])
    expect run.stdout.count(`It also gives "Method" twice`) == 1
  })
}

// Where a model's entry has a value, with the text that comes before and after it.
table Slot   | from: Str           | before: Str              | after: Str {
  price      | `"price": 66`       | `"price": `              | ""
  fact       | `"Debarred": false` | `"Debarred": `           | ""
  other_fact | `"facts": {`        | `"facts": {"Note": `     | ", "
  mark       | `"Ben": 5`          | `"Ben": `                | ""
  criterion  | `"Staff": {`        | `"Staff": `              | `, "Charm": {`
  fact_again | `"facts": {`        | `"facts": {"DEBARRED": ` | ", "
  mark_again | `"Ana": 3`          | `"ANA": `                | `, "Ana": 3`
}

fn entry_with(bidder: Str, flaw: Flaw?, slot: Slot, junk: Junk) -> Text {
  flaws = flaw.map(only => (only, only))
  offer = Offer { price: :lowest, method: :eight, is_early: true, is_shouted: false, flaws }
  entry = Entry { bidder, offer }.json()
  expect entry.contains(slot.from)
  entry.replace(slot.from, "{slot.before}{junk.text}{slot.after}")
}

test "a rejected bid changes nothing, whatever it gives as a price, a fact or a mark" (
  offers: Offers,
  flaw: Flaw,
  slot: Slot,
  junk: Junk,
) with scenarios {
  // The junk mustn't take the place of the one fact that the bid is rejected for.
  if flaw == :debarred and slot is :fact | :fact_again { return }

  absent = model.named(offers).map(entry => entry.json())
  submitted = [entry_with("Out", flaw, slot, junk)] + absent
  with_tool(() => {
    run = run_tender(model.rules_file(), submitted)
    expect run.stderr == "" and run.stdout.contains("- {flaw.reason}\n")
    expect without_rejections(run) == without_rejections(run_tender(model.rules_file(), absent))
  })
}

test "a value that can't be read never gets an eligible bid ranked or rejected" with scenarios {
  slot = each(Slot.all)
  junk = each(Junk.exponent, Junk.list, Junk.object)
  with_tool(() => {
    run = run_tender(model.rules_file(), [entry_with("A", none, slot, junk)])
    expect run.exit_code == 2 and run.stdout == ""
  })
}
