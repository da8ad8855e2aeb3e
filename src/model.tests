// A plain model of the whole command, for one small tender. It writes the two files, and works out
// the report in plain integers. It imports none of the program, so that no slip can be in both.

// There are few values of each kind, so that ties are common. 82.5 against 100 costs the same
// seven points as four marks for Method from Ana, and 82.501 nearly ties with 82.5.
pub table Price | text: Str | thousandths: Int {
  low           | "82.5"    | 82_500
  high          | "100.00"  | 100_000
  near_low      | "82.501"  | 82_501
  lowest        | "66"      | 66_000
}

pub table Mark | value: Int {
  four         | 4
  eight        | 8
  zero         | 0
}

pub table Tie | written: Str                | shown: Str {
  price       | `"lower_price"`             | "lower price"
  method      | `{"higher_mark": "Method"}` | "higher average mark for Method"
  time        | `"earlier_receipt"`         | "received earlier"
}

// Each is made by replacing a piece of an eligible bid's entry. They're in the report's order.
pub table Flaw | from: Str     | to: Str         | reason: Str {
  late         | "2027-01-05"  | "2027-01-06"    | "Late: the deadline was 2027-01-05T12:00:00Z"
  no_bond      | `, "Bond"`    | ""              | "Missing document: Bond"
  many_claims  | `"Claims": 2` | `"Claims": 2.5` | "Condition not met: Claims must be at most 2, but is 2.5"
  abroad       | `"FR"`        | `"US"`          | `Condition not met: Country must be "DE" or "FR", but is "US"`
  debarred     | "false"       | "true"          | "Condition not met: Debarred must be false, but is true"
  collusion    | "[]"          | `["collusion"]` | "Disqualified: collusion"
}

// These are made in the same way, and hold up the result if the bid is eligible.
pub table Gap | from: Str    | to: Str                | problem: Str {
  bad_price   | `"price": `  | `"price": -`           | "needs a price above zero, or grounds to disqualify it"
  unclear     | `"FR"`       | "true"                 | `Country must be "DE" or "FR", but the bid gives another kind of value`
  null_mark   | `"Ben": 4`   | `"Ben": null`          | "no mark for Method from Ben"
  left_out    | `, "Ana": 3` | ""                     | "no mark for Staff from Ana"
  off_scale   | `"Ben": 5`   | `"Ben": 5.01`          | "the mark for Staff from Ben must be from 0 to 5"
  extra_mark  | `"Staff": {` | `"Staff": {"Eve": 1, ` | "the rules don't ask for a mark for Staff from Eve"
}

// Method averages 2, 4 or 6, and Staff 4, which makes 27, 34 or 41 quality points.
pub table MethodMinimum | text: Str | thousandths: Int {
  four                  | "4"       | 4_000
  over_four             | "4.001"   | 4_001
  six                   | "6.0"     | 6_000
}

pub table StaffMinimum | text: Str | thousandths: Int {
  four                 | "4"       | 4_000
  five                 | "5"       | 5_000
}

pub table QualityMinimum | text: Str | thousandths: Int {
  zero                   | "0"       | 0
  middle                 | "34"      | 34_000
  over_middle            | "34.001"  | 34_001
}

pub data Minimums {
  method: MethodMinimum? = none,
  staff: StaffMinimum? = none,
  quality: QualityMinimum? = none,
}

// 82.5 is exactly 17.5% below 100, and 66 is exactly 20% below 82.5.
pub table LowPercent | text: Str | tenths: Int {
  zero               | "0"       | 0
  under_first_step   | "17.4"    | 174
  first_step         | "17.5"    | 175
  second_step        | "20.0"    | 200
  all_of_it          | "100"     | 1000
}

pub type Stage = full | quality

pub data Offer {
  price: Price,
  method: Mark,
  is_early: Bool,
  is_shouted: Bool,
  flaws: (Flaw, Flaw)?,
}

pub data Entry { bidder: Text, offer: Offer, gaps: List<Gap> = [], is_explained: Bool = false }

pub fn named(offers: [Offer]) -> List<Entry> {
  List.filled_by(offers.size, at => Entry { bidder: "B{at}", offer: offers[at] })
}

fn Entry.flaws(self) -> List<Flaw> {
  Flaw.all.filter(
    flaw => @offer.flaws is some((first, second)) and (flaw == first or flaw == second)
  )
}

fn Entry.received(self) -> Text {
  "2027-01-{if @flaws().has(:late) { "06" } else { "05" }}T{if @offer.is_early { "09" } else { "12" }}:00:00Z"
}

fn Entry.heading(self) -> Text { "{@bidder}, received {@received()}" }

fn optional_field(name: Str, value: Str?) -> Text {
  if value is some(text) { "\"{name}\": {text}, " } else { "" }
}

pub fn rules_file(
  ties: [Tie] = [],
  minimums: Minimums = Minimums {},
  low: LowPercent? = none,
) -> Text {
  `{"title": "Test", "currency": "EUR", "deadline": "2027-01-05T12:00:00Z", "max_price": 100, `
    + `"required_documents": ["Form", "Bond"], "conditions": {"Claims": {"at_most": 2}, `
    + `"Country": {"one_of": ["DE", "FR"]}, "Debarred": {"must_be": false}}, "price_weight": 40, `
    + optional_field("min_quality", minimums.quality?.text)
    + optional_field("low_price_percent", low?.text)
    + `"criteria": [{`
    + optional_field("min_mark", minimums.method?.text)
    + `"name": "Method", "weight": 35, "max_mark": 10}, {`
    + optional_field("min_mark", minimums.staff?.text)
    + `"name": "Staff", "weight": 25, "max_mark": 5}], "evaluators": ["Ana", "Ben"], `
    + `"tie_breaks": [`
    + ties.map(tie => "{tie.written}").join(", ")
    + "]}"
}

pub fn Entry.json(self) -> Text {
  var text = `{"bidder": "`
    + @bidder
    + `", "received": "`
    + @received()
    + `", "price": `
    + @offer.price.text
    + `, "documents": ["Form", "Bond"], "disqualified": [], `
    + `"facts": {"Claims": 2, "Country": "FR", "Debarred": false}, `
    + `"marks": {"Staff": {"Ben": 5, "Ana": 3}, "Method": {"Ben": 4, "Ana": `
    + "{@offer.method.value}"
    + "}}}"
  for flaw in @flaws() { text = text.replace(flaw.from, flaw.to) }
  for gap in Gap.all {
    if @gaps.has(gap) { text = text.replace(gap.from, gap.to) }
  }

  if @is_explained {
    text = text.replace(`"documents"`, `"price_explained": true, "documents"`)
  }

  if @offer.is_shouted {
    for name in ["Bond", "Country", "Method", "Ana"] {
      text = text.replace("\"{name}\"", "\" {name.upper_ascii()}\"")
    }

    text = text.replace(`"FR"`, `"fr"`)
  }

  text
}

data Points { top: Int, bottom: Int }

fn Points.minus(self, other: Points) -> Int { @top * other.bottom - other.top * @bottom }

fn Points.rounded(self, places: Int) -> Text {
  scale = Int(10).pow(places)
  units = (2 * @top * scale + @bottom) / (2 * @bottom)
  "{units / scale}.{(units % scale).zero_pad(places)}"
}

fn Points.equation(self, places: Int) -> Text {
  "{if @top * Int(10).pow(places) % @bottom == 0 { "=" } else { "≈" }} {@rounded(places)}"
}

data Contest { eligible: List<Entry>, ties: List<Tie>, lowest: Price }

fn Contest.price_points(self, entry: Entry) -> Points {
  Points { top: 40 * @lowest.thousandths, bottom: entry.offer.price.thousandths }
}

fn method_points(entry: Entry) -> Points {
  Points { top: 35 * (entry.offer.method.value + 4), bottom: 2 * 10 }
}

fn quality_points(entry: Entry) -> Points {
  method = method_points(entry)
  Points { top: method.top + 20 * method.bottom, bottom: method.bottom }
}

// Every figure here is whole, so two places are always enough.
fn shortfalls(entry: Entry, minimums: Minimums) -> List<Text> {
  if entry.gaps.any(gap => gap is :null_mark | :left_out | :off_scale | :extra_mark) { return [] }

  var lines = List<Text>()
  average = (entry.offer.method.value + 4) / 2
  if minimums.method is some(least) and 1000 * average < least.thousandths {
    lines.push("the average mark for Method is {average}.00, and must be at least {least.text}")
  }

  if minimums.staff is some(least) and 4000 < least.thousandths {
    lines.push("the average mark for Staff is 4.00, and must be at least {least.text}")
  }

  quality = quality_points(entry)
  if minimums.quality is some(least) and 1000 * quality.top < least.thousandths * quality.bottom {
    lines.push("the quality points are {quality.rounded(2)}, and must be at least {least.text}")
  }

  lines
}

fn quality_workings(entry: Entry) -> List<Text> {
  [
    "Method 35 × ({entry.offer.method.value} + 4) / 2 / 10 {method_points(entry).equation(2)}",
    "Staff 25 × (3 + 5) / 2 / 5 = 20.00",
    "Quality {quality_points(entry).equation(2)}",
  ]
}

// Staff always earns 20 points.
fn Contest.total(self, entry: Entry) -> Points {
  price = @price_points(entry)
  method = method_points(entry)
  bottom = price.bottom * method.bottom
  Points { top: price.top * method.bottom + method.top * price.bottom + 20 * bottom, bottom }
}

// Returns how far `a` is ahead of `b` by its total, and then by each tie-break.
fn Contest.leads(self, a: Entry, b: Entry) -> List<Int> {
  [@total(a).minus(@total(b))] + @ties.map(tie => match tie {
    :price => b.offer.price.thousandths - a.offer.price.thousandths
    :method => a.offer.method.value - b.offer.method.value
    :time => Int(a.offer.is_early) - Int(b.offer.is_early)
  })
}

fn Contest.place(self, entry: Entry) -> Int {
  1 + @eligible.count(
    other => @leads(other, entry).first_where(lead => lead != 0) is some(lead) and lead > 0
  )
}

fn Contest.places_to_show(self) -> Int {
  totals = @eligible.map(entry => @total(entry))
  var places = 2
  while totals.any(
    a => totals.any(b => a.minus(b) != 0 and a.rounded(places) == b.rounded(places))
  ) {
    places += 1
  }

  places
}

fn Contest.equal_totals(self, ranked: [Entry]) -> List<Text> {
  var lines = List<Text>()
  for at in 1..ranked.size {
    (above, below) = (ranked[at - 1].bidder, ranked[at].bidder)
    match @leads(ranked[at - 1], ranked[at]).find_where(lead => lead != 0) {
      some(0) => {}
      some(n) => lines.push("{above} is ahead of {below} by tie-break {n}: {@ties[n - 1].shown}")
      none => lines.push("{above} ties with {below}: no published rule separates them")
    }
  }

  if not lines.is_empty() { lines.insert(0, "EXACTLY EQUAL TOTALS") }
  lines
}

fn Contest.workings(self, entry: Entry, places: Int) -> List<Text> {
  offer = entry.offer
  [
    entry.heading(),
    "Price 40 × {@lowest.text} / {offer.price.text} {@price_points(entry).equation(places)}",
    "Method 35 × ({offer.method.value} + 4) / 2 / 10 {method_points(entry).equation(places)}",
    "Staff 25 × (3 + 5) / 2 / 5 = 20.{"0".repeat(places)}",
    "Total {@total(entry).equation(places)}",
  ]
}

// The lines are the report's from its title to its last rejection, with no blank ones or padding.
pub data Expected { exit_code: Int, lines: List<Text> }

fn Contest.result(self) -> Expected {
  ranked = @eligible.sorted_by(entry => @place(entry))
  leaders = ranked.filter(entry => @place(entry) == 1)
  var lines = List<Text>()
  if leaders.size == 1 {
    lines.push("WINNER: {leaders[0].bidder}")
  } else {
    lines.push("NO WINNER: first place is a tie between these bids.")
    for leader in leaders { lines.push("- {leader.bidder}") }
  }

  places = @places_to_show()
  lines.append(["RANKING", "Place Bidder Price Total"])
  for entry in ranked {
    place = @place(entry)
    tie = if ranked.count(other => @place(other) == place) > 1 { " (tie)" } else { "" }
    lines.push(
      "{place}{tie} {entry.bidder} {entry.offer.price.text} EUR {@total(entry).rounded(places)}"
    )
  }

  lines.append(@equal_totals(ranked))
  lines.append([
    "ARITHMETIC",
    "Price points = weight × lowest eligible price / price",
    "Other points = weight × average mark / maximum mark",
    "Marks are from Ana, Ben, in that order.",
    "≈ marks a figure that's rounded for display. Bids are compared by exact values.",
  ])
  for entry in ranked { lines.append(@workings(entry, places)) }
  Expected { exit_code: if leaders.size == 1 { 0 } else { 1 }, lines }
}

fn obstacles(eligible: [Entry]) -> List<Text> {
  var lines = List<Text>()
  for entry in eligible {
    for gap in Gap.all {
      if entry.gaps.has(gap) { lines.push("- {entry.bidder}: {gap.problem}") }
    }
  }

  for at, entry in eligible {
    if eligible[..at].count(earlier => earlier.bidder.equals_no_case_ascii(entry.bidder)) == 1 {
      lines.push("- {entry.bidder}: has more than one eligible bid")
    }
  }

  lines
}

fn low_prices(eligible: [Entry], percent: LowPercent) -> List<Text> {
  var lines = List<Text>()
  for at, entry in eligible {
    others = eligible[..at] + eligible[at + 1..]
    if others.is_empty() or entry.is_explained { continue }

    average = Points {
      top: others.sum(other => other.offer.price.thousandths),
      bottom: 1000 * others.size,
    }

    gap = average.top - entry.offer.price.thousandths * others.size
    if 1000 * gap > percent.tenths * average.top {
      lines.push(
        "- {entry.bidder}: {entry.offer.price.text} EUR is more than {percent.text}% below "
          + "the other bids' average of {average.rounded(2)} EUR, and needs explaining"
      )
    }
  }

  lines
}

fn result_for(eligible: List<Entry>, ties: List<Tie>, low: LowPercent?) -> Expected {
  var lines = obstacles(eligible)
  if lines.is_empty() and low is some(percent) { lines = low_prices(eligible, percent) }
  if not lines.is_empty() {
    lines.insert(0, "NO WINNER YET: nothing is scored until these are put right.")
    lines.push("ELIGIBLE BIDS")
    for entry in eligible { lines.push(entry.heading()) }
    return Expected { exit_code: 1, lines }
  }

  cheapest = eligible.min_by(entry => entry.offer.price.thousandths)
    else return Expected { exit_code: 1, lines: ["NO WINNER: no bid is eligible."] }
  Contest { eligible, ties, lowest: cheapest.offer.price }.result()
}

fn quality_result_for(eligible: List<Entry>) -> Expected {
  if eligible.is_empty() {
    return Expected { exit_code: 1, lines: ["NO BID QUALIFIES."] }
  }

  var lines = obstacles(eligible.map(entry => Entry {
    ..entry,
    gaps: entry.gaps.filter(gap => gap != :bad_price),
  }))

  if not lines.is_empty() {
    lines.insert(0, "NOT READY: open no price until these are put right.")
    lines.push("ELIGIBLE BIDS")
    for entry in eligible { lines.push(entry.heading()) }
    return Expected { exit_code: 1, lines }
  }

  lines.push("QUALIFIED: open the prices of these bids.")
  for entry in eligible { lines.push("- {entry.bidder}") }
  lines.append([
    "ARITHMETIC",
    "Points = weight × average mark / maximum mark",
    "Marks are from Ana, Ben, in that order.",
    "≈ marks a figure that's rounded for display. Bids are compared by exact values.",
  ])
  for entry in eligible { lines.append([entry.heading()] + quality_workings(entry)) }
  Expected { exit_code: 0, lines }
}

pub fn Entry.is_eligible(self, minimums: Minimums) -> Bool {
  @flaws().is_empty() and shortfalls(self, minimums).is_empty()
}

pub fn expected_for(
  entries: [Entry],
  ties: List<Tie>,
  minimums: Minimums,
  stage: Stage,
  low: LowPercent?,
) -> Expected {
  eligible = entries.filter(entry => entry.is_eligible(minimums))
  var expected = match stage {
    :full => result_for(eligible, ties, low)
    :quality => quality_result_for(eligible)
  }

  expected.lines.insert(0, "Test")
  expected.lines.push("REJECTED BIDS")
  rejected = entries.filter(entry => not entry.is_eligible(minimums))
  if rejected.is_empty() { expected.lines.push("None.") }
  for entry in rejected {
    expected.lines.push(entry.heading())
    for flaw in entry.flaws() { expected.lines.push("- {flaw.reason}") }
    short = shortfalls(entry, minimums)
    for line in short { expected.lines.push("- Below the minimum: {line}") }
    if entry.gaps.has(:unclear) and not entry.flaws().has(:abroad) {
      expected.lines.push(`It also has a fact of the wrong kind: Country must be "DE" or "FR"`)
    }

    if not short.is_empty() { expected.lines.append(quality_workings(entry)) }
  }

  expected
}
