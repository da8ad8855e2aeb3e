// The bids as the officer recorded them, and how they're read.
import json { Json }
import time
import ./conditions { Fact }
import ./number { Number }
import ./rules { Name }

// Only the form of a bid is checked as it's read. Its values are judged after screening, so that
// something odd in a rejected bid, such as a price of 0, can't hold up the others.
pub data Bid {
  bidder: Name,
  received: time.Timestamp,
  price: Number?,  // A late bid may never have been opened.
  documents: List<Text> = [],
  facts: Map<Text, Fact> = Map(),
  disqualified: List<Name> = [],  // Grounds that the officer found, such as collusion.
  marks: Map<Text, Map<Text, Number?>> = Map(),  // By criterion, and then by evaluator.
}

pub Bid is Json

pub fn Bid.mark(self, criterion: Str, evaluator: Str) -> Number? {
  // A mark is the number that's recorded under both names, and is missing if there isn't one.
  claim every number: Number {
    (result == some(number)) == any name, by_evaluator in @marks {
      name == criterion
        and any giver, given in by_evaluator { giver == evaluator and given == some(number) }
    }
  }

  by_evaluator = try @marks.get(criterion)
  try by_evaluator.get(evaluator)
}

pub fn read(source: [u8]) -> List<Bid> { json.decode_strict<List<Bid>>(source) }
