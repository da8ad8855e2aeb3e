// Gives the names in a bid the spelling that the rules use, so that nobody is rejected over a
// capital letter, and the rest of the program can compare names exactly.
import ./bids { Bid, Part, Slip }
import ./conditions { Fact }
import ./names
import ./rules { Rules }

type Spellings { by_key: Map<Text, Text> }

fn Spellings.of<T: Shown>(known: [T]) -> Spellings {
  Spellings { by_key: Map.of(known, name => (names.key("{name}"), "{name}")) }
}

// A name that the rules don't have is left as it is.
fn Spellings.respell(self, name: Str) -> Text { @by_key.get(names.key(name)) else name }

// A name that's given twice is noted as a slip, and has `unknown` in place of either value.
fn Spellings.respell_keys<V: Copy>(
  self,
  entries: Map<Text, V>,
  unknown: V,
  part: Part,
  edit slips: List<Slip>,
) -> Map<Text, V> {
  var respelled = Map<Text, V>()
  for written, value in entries {
    name = @respell(written)
    if respelled.has(name) {
      slips.push_unique(Slip { part, fault: :given_twice(name) })
      respelled[name] = unknown
    } else {
      respelled[name] = value
    }
  }

  respelled
}

// Every name that the rules use. `options` has those of each `one_of`, by the name of its fact.
pub type Vocabulary {
  documents: Spellings,
  facts: Spellings,
  criteria: Spellings,
  evaluators: Spellings,
  options: Map<Text, Spellings>,
}

pub fn Vocabulary.of(rules: Rules) -> Vocabulary {
  claim every name, condition in rules.conditions {
    if condition is :one_of(_) { result.options.has(name) }
  }

  var options = Map<Text, Spellings>()
  for name, condition in rules.conditions {
    if condition is :one_of(listed) { options[name] = Spellings.of(listed) }
  }

  Vocabulary {
    documents: Spellings.of(rules.required_documents),
    facts: Spellings.of(rules.conditions.keys()),
    criteria: Spellings.of(rules.criteria.map(criterion => criterion.name)),
    evaluators: Spellings.of(rules.evaluators),
    options,
  }
}

pub fn Vocabulary.matched(self, take bid: Bid) -> Bid {
  // The bidder, the time, the price and the officer's grounds are left alone.
  claim identical(result, Bid {
    ..old bid,
    documents: result.documents,
    facts: result.facts,
    marks: result.marks,
    slips: result.slips,
  })

  claim every name, _ in @options { result.facts.get(name) is not some(:number(_)) }

  bid.documents = bid.documents.map(name => @documents.respell(name))
  bid.facts = @facts.respell_keys(bid.facts, Fact.unknown, :facts, edit bid.slips)
  bid.marks = @criteria.respell_keys(bid.marks, Map(), :marks, edit bid.slips)
  for _, edit marks in bid.marks {
    marks = @evaluators.respell_keys(marks, none, :marks, edit bid.slips)
  }

  // A number that answers a `one_of`, such as 9001, is a code and not an amount. So it becomes the
  // text that it spells.
  for name, options in @options {
    answer = match bid.facts.get(name) {
      some(:text(text)) => options.respell(text)
      some(:number(code)) => options.respell(code.written)
      else => continue
    }

    bid.facts[name] = Fact.text(answer)
  }

  bid
}

pub fn match_to_rules(rules: Rules, take bids: List<Bid>) -> List<Bid> {
  // Each bid is matched to the rules alone, so one bid's spelling can't reach another.
  claim result.size == (old bids).size
    and every at, bid in old bids { identical(result[at], Vocabulary.of(rules).matched(bid)) }

  // No answer to a `one_of` is left as a number, which would be of the wrong kind.
  claim every bid in result {
    every name, condition in rules.conditions {
      if condition is :one_of(_) { bid.facts.get(name) is not some(:number(_)) }
    }
  }

  vocabulary = Vocabulary.of(rules)
  var matched = List<Bid>()
  for bid in take bids { matched.push(vocabulary.matched(bid)) }
  matched
}
