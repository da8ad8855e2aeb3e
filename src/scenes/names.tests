// Which spellings count as the same name, both against the rules and between two bidders.
import server/scenarios
import ../model { Stage }
import ./running {
  printed, refusal, run_example, run_tender, run_with_bids, run_with_rules, with_tool,
}
import ./tenders { bid_from, marked, rules_for }

test "a capital letter changes nothing, and a misspelled name is pointed out" with scenarios {
  with_tool(() => {
    expect run_with_bids("Tax certificate", "tax Certificate") == run_example()
    expect run_with_bids("Tax certificate", "Tax certifcate").stdout.contains("""
          - Missing document: Tax certificate
          It also lists these, which the rules don't name: Tax certifcate
      """)
    expect run_with_bids(`"Ana": 9`, `"Ana": 9, "ANA": 1`)
      == refusal(`changed.json: the bid from Brightway Ltd gives "Ana" twice`)
  })
}

test "a no-break space in a document's name doesn't cost a bid the contract" with scenarios {
  with_tool(() => {
    expect run_with_bids("Tax certificate", "Tax\u{a0}certificate") == run_example()
  })
}

// Each looks like nothing, or like one space, in the report.
table Unseen      | text: Str {
  soft_hyphen     | "\u{ad}"
  zero_width      | "\u{200b}"
  joiner          | "\u{200d}"
  word_joiner     | "\u{2060}"
  direction_mark  | "\u{200e}"
  byte_order_mark | "\u{feff}"
  variation       | "\u{fe0f}"
}

table Space | text: Str {
  plain     | " "
  doubled   | "  "
  no_break  | "\u{a0}"
  narrow    | "\u{202f}"
  wide      | "\u{3000}"
}

data Disguise { space: Space, unseen: Unseen?, position: u8 }

fn Disguise.of(self, name: Str) -> Text {
  at = Int(@position) % (name.size + 1)
  "{name[..at]}{@unseen?.text else ""}{name[at..]}".replace(" ", @space.text)
}

test "names that look the same are the same, wherever they're compared" (disguise: Disguise)
    with scenarios {
  with_tool(() => {
    plain = run_example()
    for name in ["Tax certificate", "Insurance cover", "Method", "Chidi"] {
      expect run_with_bids(name, disguise.of(name)) == plain
    }

    twice = run_with_bids("Nordic Facility", disguise.of("Brightway Ltd"))
    expect twice.exit_code == 1 and twice.stdout.contains(": has more than one eligible bid\n")

    listed_twice = run_with_rules("Form of tender", disguise.of("Tax certificate"))
    expect listed_twice
      == refusal(`changed.json: required_documents: "Tax certificate" is listed twice`)
  })
}

test "a document may be listed in Turkish, Greek or French capitals" with scenarios {
  documents = `["Vergi levhası", "İmza sirküleri", "Υπεύθυνη δήλωση", "Déclaration"]`
  recased = `["VERGİ LEVHASI", "imza sirküleri", "ΥΠΕΥΘΥΝΗ ΔΗΛΩΣΗ", "DECLARATION"]`
  published = rules_for(:one_evaluator, ["\"required_documents\": {documents}"])
  bids = [
    bid_from("Brightway", "100000", [marked("9"), "\"documents\": {recased}"]),
    bid_from("Nordic", "90000", [marked("7"), "\"documents\": {documents}"]),
  ]
  with_tool(() => {
    expect run_tender(published, bids) == printed(0, """
      Depot cleaning

      WINNER: Brightway

      RANKING
        Place  Bidder           Price  Total
        1      Brightway  100,000 EUR  90.00
        2      Nordic      90,000 EUR  82.00

      ARITHMETIC
        Price points = weight × lowest eligible price / price
        Other points = weight × average mark / maximum mark
        Marks are from Ana, in that order.
        ≈ marks a figure that's rounded for display. Bids are compared by exact values.

        Brightway, received 2027-01-05T10:00:00Z
          Price   40 × 90,000 / 100,000  =  36.00
          Method  60 × 9 / 10            =  54.00
          Total                          =  90.00

        Nordic, received 2027-01-05T10:00:00Z
          Price   40 × 90,000 / 90,000  =  40.00
          Method  60 × 7 / 10           =  42.00
          Total                         =  82.00

      REJECTED BIDS
        None.

      PUBLISHED RULES
        Deadline    2027-01-05T12:00:00Z
        Document    Vergi levhası
        Document    İmza sirküleri
        Document    Υπεύθυνη δήλωση
        Document    Déclaration
        Weight 40   Price, in EUR
        Weight 60   Method, out of 10
        Evaluators  Ana

      """)
  })
}

test "a document matches in other forms of its characters, but not in other characters"
    with scenarios {
  published = rules_for(:one_evaluator, [
    `"required_documents": ["Bidder's declaration", "Non-collusion form", "ISO 9001", "バス"]`,
  ])
  same = `"documents": ["Bidder’s declaration", "Non\u2011collusion form", "ＩＳＯ\u3000９００１", "バス"]`
  other = `"documents": ["Bidders declaration", "Non-collusion form", "ISO 9001", "パス"]`
  bids = [
    bid_from("Brightway", "100000", [marked("9"), same]),
    bid_from("Nordic", "90000", [marked("7"), other]),
  ]
  with_tool(() => {
    expect run_tender(published, bids, :quality) == printed(0, """
      Depot cleaning

      QUALIFIED: open the prices of these bids.
        - Brightway

      ARITHMETIC
        Points = weight × average mark / maximum mark
        Marks are from Ana, in that order.
        ≈ marks a figure that's rounded for display. Bids are compared by exact values.

        Brightway, received 2027-01-05T10:00:00Z
          Method   60 × 9 / 10  =  54.00
          Quality               =  54.00

      REJECTED BIDS
        Nordic, received 2027-01-05T10:00:00Z
          - Missing document: Bidder's declaration
          - Missing document: バス
          It also lists these, which the rules don't name: Bidders declaration, パス

      PUBLISHED RULES
        Deadline    2027-01-05T12:00:00Z
        Document    Bidder's declaration
        Document    Non-collusion form
        Document    ISO 9001
        Document    バス
        Weight 40   Price, in EUR
        Weight 60   Method, out of 10
        Evaluators  Ana

      """)
  })
}

// Two spellings of one name.
table Respelling | first: Str        | second: Str {
  turkish        | "Yıldız Temizlik" | "YILDIZ TEMİZLİK"
  greek          | "Υπεύθυνη δήλωση" | "ΥΠΕΥΘΥΝΗ ΔΗΛΩΣΗ"
  romanian       | "Declarație"      | "Declaraţie"
  apostrophe     | "O'Neil"          | "O’Neil"
  hyphen         | "Non-collusion"   | "Non\u{2011}collusion"
  full_width     | "9001"            | "９００１"
}

// NAME is a document, a fact, its answer, a criterion and an evaluator.
const one_name_rules = `{"title": "T", "currency": "EUR", "deadline": "2027-01-05T12:00:00Z", `
  + `"required_documents": ["NAME"], "conditions": {"NAME": {"one_of": ["NAME"]}}, `
  + `"price_weight": 40, "criteria": [{"name": "NAME", "weight": 60, "max_mark": 10}], `
  + `"evaluators": ["NAME"]}`

const one_name_fields =
  `"documents": ["NAME"], "facts": {"NAME": "NAME"}, ` + `"marks": {"NAME": {"NAME": 9}}`

test "either spelling will do wherever a bid gives a name" with scenarios {
  stage = each(Stage.all)
  with_tool(
    () => for name in Respelling.all {
      published = one_name_rules.replace("NAME", name.first)
      exact = one_name_fields.replace("NAME", name.first)
      respelled = one_name_fields.replace("NAME", name.second)
      run = run_tender(published, [bid_from("A", "5", [respelled])], stage)
      expect run.exit_code == 0
        and run == run_tender(published, [bid_from("A", "5", [exact])], stage)

      bids = [bid_from(name.first, "5", [exact]), bid_from(name.second, "6", [exact])]
      twice = run_tender(published, bids, stage)
      expect twice.exit_code == 1 and twice.stdout.contains(": has more than one eligible bid\n")
    }
  )
}

test "the rules can't have two spellings of a name, except among a condition's options"
    with scenarios {
  additions = [
    ("required_documents", "[", `"NAME"`),
    ("conditions", `{`, `"NAME": {"must_be": true}`),
    ("criteria", "[", `{"name": "NAME", "weight": 0, "max_mark": 1}`),
    ("evaluators", "[", `"NAME"`),
  ]
  name = each(Respelling.all)
  published = one_name_rules.replace("NAME", name.first)
  bids = [bid_from("A", "5", [one_name_fields.replace("NAME", name.second)])]
  with_tool(() => {
    for (field, bracket, added) in additions {
      start = "\"{field}\": {bracket}"
      both = published.replace(start, "{start}{added.replace("NAME", name.second)}, ")
      expect run_tender(both, bids) == refusal("r.json: {field}: \"{name.first}\" is listed twice")
    }

    options = published.replace(`"one_of": [`, "\"one_of\": [\"{name.second}\", ")
    expect run_tender(options, bids).exit_code == 0
  })
}

test "the rules can't list a name both with and without its accent" with scenarios {
  with_tool(() => {
    expect run_tender(
      rules_for(:one_evaluator, [`"required_documents": ["Déclaration", "DECLARATION"]`]),
      [],
    ) == refusal(`r.json: required_documents: "DECLARATION" is listed twice`)
  })
}

test "a supplier's name in Turkish capitals isn't another supplier" with scenarios {
  bids = ["Yıldız Temizlik", "YILDIZ TEMİZLİK"].map(name => bid_from(name, "90000", [marked("7")]))
  with_tool(() => {
    run = run_tender(rules_for(:one_evaluator), bids, each(Stage.all))
    expect run.exit_code == 1
    expect run.stdout.contains("\n  - YILDIZ TEMİZLİK: has more than one eligible bid\n")
  })
}

test "a supplier with three eligible bids is pointed out once, by its second" with scenarios {
  bids = [
    bid_from("Yıldız Temizlik", "100000", [marked("9")]),
    bid_from("YILDIZ TEMİZLİK", "90000", [marked("7")]),
    bid_from("Yildiz Temizlik", "95000", [marked("8")]),
    bid_from("Acme Ltd", "99000", [marked("6")]),
    bid_from("Acme Ltd.", "98000", [marked("6")]),
  ]
  with_tool(() => {
    expect run_tender(rules_for(:one_evaluator), bids) == printed(1, """
      Depot cleaning

      NO WINNER YET: nothing is scored until these are put right.
        - YILDIZ TEMİZLİK: has more than one eligible bid

      ELIGIBLE BIDS
        Yıldız Temizlik, received 2027-01-05T10:00:00Z
        YILDIZ TEMİZLİK, received 2027-01-05T10:00:00Z
        Yildiz Temizlik, received 2027-01-05T10:00:00Z
        Acme Ltd, received 2027-01-05T10:00:00Z
        Acme Ltd., received 2027-01-05T10:00:00Z

      REJECTED BIDS
        None.

      PUBLISHED RULES
        Deadline    2027-01-05T12:00:00Z
        Weight 40   Price, in EUR
        Weight 60   Method, out of 10
        Evaluators  Ana

      """)
  })
}
