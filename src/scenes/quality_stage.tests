// The quality stage, which says whose prices to open.
import server/scenarios
import ../model { Minimums }
import ./generated { Drafts, entries_of }
import ./running { printed, refusal, run_tender, with_tool }
import ./tenders { bid_from, just_late, marked, report_with_minimums, rules_for }

test "the quality stage says whose prices to open, and shows their working" with scenarios {
  bids = [
    bid_from("Nordic", none, [marked("6 6 6", "3 3 3")]),
    bid_from("Mop & Go", `"n/a"`, [marked("5 6 6", "2 2 2")]),
    bid_from("Brightway", "130000", [marked("9 8 8.5", "4 5 4")]),
    bid_from("Orbit", `"sealed"`, [marked("7 7 7", "3 3 3")]),
  ]
  with_tool(() => {
    expect run_tender(rules_for(:with_minimums), bids, :quality) == report_with_minimums(0, """
      Depot cleaning

      QUALIFIED: open the prices of these bids.
        - Nordic
        - Brightway
        - Orbit

      ARITHMETIC
        Points = weight × average mark / maximum mark
        Marks are from Ana, Ben, Chidi, in that order.
        ≈ marks a figure that's rounded for display. Bids are compared by exact values.

        Nordic, received 2027-01-05T10:00:00Z
          Method      35 × (6 + 6 + 6) / 3 / 10  =  21.00
          Experience  25 × (3 + 3 + 3) / 3 / 5   =  15.00
          Quality                                =  36.00

        Brightway, received 2027-01-05T10:00:00Z
          Method      35 × (9 + 8 + 8.5) / 3 / 10  =  29.75
          Experience  25 × (4 + 5 + 4) / 3 / 5     ≈  21.67
          Quality                                  ≈  51.42

        Orbit, received 2027-01-05T10:00:00Z
          Method      35 × (7 + 7 + 7) / 3 / 10  =  24.50
          Experience  25 × (3 + 3 + 3) / 3 / 5   =  15.00
          Quality                                =  39.50

      REJECTED BIDS
        Mop & Go, received 2027-01-05T10:00:00Z
          - Below the minimum: the average mark for Method is 5.67, and must be at least 6
          - Below the minimum: the quality points are 29.83, and must be at least 36
          Method      35 × (5 + 6 + 6) / 3 / 10  ≈  19.83
          Experience  25 × (2 + 2 + 2) / 3 / 5   =  10.00
          Quality                                ≈  29.83

      """)
  })
}

test "the quality stage waits for a missing mark, but not for a price" with scenarios {
  bids = [
    bid_from("Nordic", none, [marked("1 1 1", "1 null 1")]),
    bid_from("Brightway", "0", [marked("9 8 8.5", "4 5 4")]),
  ]
  with_tool(() => {
    expect run_tender(rules_for(:with_minimums), bids, :quality) == report_with_minimums(1, """
      Depot cleaning

      NOT READY: open no price until these are put right.
        - Nordic: no mark for Experience from Ben

      ELIGIBLE BIDS
        Nordic, received 2027-01-05T10:00:00Z
        Brightway, received 2027-01-05T10:00:00Z

      REJECTED BIDS
        None.

      """)
  })
}

test "the quality stage may find that no bid qualifies" with scenarios {
  bids = [bid_from("Mop & Go", `"sealed"`, [marked("6 7 6", "2 2 2")])]
  with_tool(() => {
    expect run_tender(rules_for(:with_minimums), bids, :quality) == report_with_minimums(1, """
      Depot cleaning

      NO BID QUALIFIES.

      REJECTED BIDS
        Mop & Go, received 2027-01-05T10:00:00Z
          - Below the minimum: the quality points are 32.17, and must be at least 36
          Method      35 × (6 + 7 + 6) / 3 / 10  ≈  22.17
          Experience  25 × (2 + 2 + 2) / 3 / 5   =  10.00
          Quality                                ≈  32.17

      """)
  })
}

test "the quality stage needs no minimums and no criteria" with scenarios {
  bids = [bid_from("Nordic", none), bid_from("Orbit", "900", [], just_late)]
  with_tool(() => {
    expect run_tender(rules_for(:price_only), bids, :quality) == printed(0, """
      Road salt

      QUALIFIED: open the prices of these bids.
        - Nordic

      REJECTED BIDS
        Orbit, received 2027-01-05T12:00:01Z
          - Late: the deadline was 2027-01-05T12:00:00Z

      PUBLISHED RULES
        Deadline    2027-01-05T12:00:00Z
        Weight 100  Price, in EUR

      """)
  })
}

// What an entry may have in place of its price field.
table PriceField   | text: Str {
  absent           | ""
  null             | `"price": null, `
  free             | `"price": 0, `
  negative         | `"price": -1, `
  too_high         | `"price": 100.01, `
  word             | `"price": "sealed", `
  exponent         | `"price": 1e999, `
  yes              | `"price": true, `
  half_a_character | `"price": "\ud800", `
  repeated_name    | `"price": {"lot": 1, "lot": 2}, `
}

test "the quality stage is the same whatever prices the bids give" (
  drafts: Drafts,
  minimums: Minimums,
  fields: [PriceField; 6],
) with scenarios {
  var priced = List<Text>(), changed = List<Text>()
  for at, entry in entries_of(drafts) {
    text = entry.json()
    (before, some(rest)) = text.cut_text(`"price": `) else panic("an entry has a price")
    (_, some(after)) = rest.cut_text(", ") else panic("other fields follow it")
    changed.push("{before}{fields[at].text}{after}")
    priced.push(text)
  }

  published = model.rules_file(minimums: minimums)
  with_tool(() => {
    run = run_tender(published, priced, :quality)
    expect run.stderr == "" and run_tender(published, changed, :quality) == run
  })
}

test "the quality stage refuses whatever else a full run does" with scenarios {
  price = each("5", `{"lot": 1, "lot": 2}`)
  (from, to) = each(
    (`"Ben": 5`, `"Ben": "five"`),
    (`"Ben": 5`, `"Ben": 5, "Ben": 5`),
    (`"marks"`, `"facts": {"Note": {"a": 1, "a": 1}}, "marks"`),
    (`"marks"`, `"disqualifed": [], "marks"`),
    (`"marks"`, `"price": 6, "marks"`),
  )
  with_tool(() => {
    full = run_tender(rules_for(:with_minimums), [
      bid_from("A", "5", [marked("9 9 9", "5 5 5")]).replace(from, to),
    ])
    expect full.exit_code == 2
    expect run_tender(
      rules_for(:with_minimums),
      [bid_from("A", price, [marked("9 9 9", "5 5 5")]).replace(from, to)],
      :quality,
    ) == full
  })
}

test "a repeated key inside a sealed price doesn't refuse the file" with scenarios {
  bids = [
    bid_from("Alder", `{"lot": 1, "lot": 2}`, [marked("8")]),
    bid_from("Birch", "90000", [marked("7")]),
  ]
  with_tool(() => {
    expect run_tender(rules_for(:one_evaluator), bids, :quality) == printed(0, """
      Depot cleaning

      QUALIFIED: open the prices of these bids.
        - Alder
        - Birch

      ARITHMETIC
        Points = weight × average mark / maximum mark
        Marks are from Ana, in that order.
        ≈ marks a figure that's rounded for display. Bids are compared by exact values.

        Alder, received 2027-01-05T10:00:00Z
          Method   60 × 8 / 10  =  48.00
          Quality               =  48.00

        Birch, received 2027-01-05T10:00:00Z
          Method   60 × 7 / 10  =  42.00
          Quality               =  42.00

      REJECTED BIDS
        None.

      PUBLISHED RULES
        Deadline    2027-01-05T12:00:00Z
        Weight 40   Price, in EUR
        Weight 60   Method, out of 10
        Evaluators  Ana

      """)
  })
}

test "a repeated key inside a sealed price doesn't hide a repeated mark" with scenarios {
  bids = [
    bid_from("Alder", `{"lot": 1, "lot": 2}`, [marked("8")]),
    bid_from("Birch", "90000", [`"marks": {"Method": {"Ana": 7, "Ana": 9}}`]),
  ]
  with_tool(() => {
    expect run_tender(rules_for(:one_evaluator), bids, :quality)
      == refusal(`b.json, line 2: "[1].marks.Method.Ana": appears twice`)
  })
}
