// Gives the names in a bid the spelling that the rules use, so that nobody is rejected over a
// capital letter, and the rest of the program can compare names exactly.
import unicode
import ./bids { Bid }
import ./conditions { Fact }
import ./rules { Name, Rules }

// A bid has two entries under one name, such as "Ana" and "ana", so it's unclear which is meant.
pub data GivenTwice { bidder: Text, name: Text }

type Spellings { by_key: Map<Text, Text> }

fn Spellings.of<T: Shown>(names: [T]) -> Spellings {
  Spellings { by_key: Map.of(names, name => (unicode.name_key("{name}"), "{name}")) }
}

// A name that the rules don't have is left as it is.
fn Spellings.respell(self, name: Str) -> Text { @by_key.get(unicode.name_key(name)) else name }

fn Spellings.respell_keys<V: Copy>(self, entries: Map<Text, V>, bidder: Name) -> Map<Text, V> {
  var respelled = Map<Text, V>()
  for written, value in entries {
    name = @respell(written)
    if respelled.has(name) { fail GivenTwice { bidder, name } }
    respelled[name] = value
  }

  respelled
}

pub fn match_to_rules(rules: Rules, edit bids: List<Bid>) {
  documents = Spellings.of(rules.required_documents)
  facts = Spellings.of(rules.conditions.keys())
  criteria = Spellings.of(rules.criteria.map(criterion => criterion.name))
  evaluators = Spellings.of(rules.evaluators)

  for edit bid in bids {
    bid.documents = bid.documents.map(name => documents.respell(name))
    bid.facts = facts.respell_keys(bid.facts, bid.bidder)
    bid.marks = criteria.respell_keys(bid.marks, bid.bidder)
    for _, edit marks in bid.marks { marks = evaluators.respell_keys(marks, bid.bidder) }
  }

  for name, condition in rules.conditions {
    if condition is :one_of(options) { match_to_options(name, Spellings.of(options), edit bids) }
  }
}

fn match_to_options(name: Name, options: Spellings, edit bids: List<Bid>) {
  for edit bid in bids {
    if bid.facts.get(name) is some(:text(text)) {
      bid.facts[name] = Fact.text(options.respell(text))
    }
  }
}
