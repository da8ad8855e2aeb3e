// The bids as the officer recorded them, and how they're read.
import json { Json }
import time
import ./conditions { Fact }
import ./json_errors
import ./number { Number }
import ./rules { Name }

pub type Part = price | facts | marks

pub type Fault =
  | unreadable(path: Text, reason: Text)
  | given_twice(Text)  // Such as "Ana" and "ana", so it's unclear which is meant.

// Something in a bid's entry that the officer has to correct, unless the bid is rejected anyway.
pub data Slip { part: Part, fault: Fault }

// Returns the words that follow "the bid".
pub fn Slip.describe(self) -> Text {
  match @fault {
    :unreadable(path, reason) => "can't be read at \"{path}\": {reason}"
    :given_twice(name) => "gives \"{name}\" twice"
  }
}

type Marks = Map<Text, Map<Text, Number?>>  // By criterion, and then by evaluator.

// A bid's values are judged after screening, so that something odd in a rejected bid, such as a
// price of 0 or "n/a", can't hold up the others.
pub data Bid {
  bidder: Name,
  received: time.Timestamp,
  price: Number?,                 // A late bid may never have been opened.
  price_explained: Bool = false,  // The officer has accepted the reason for a low price.
  documents: List<Text> = [],
  facts: Map<Text, Fact> = Map(),
  disqualified: List<Name> = [],  // Grounds that the officer found, such as collusion.
  marks: Marks = Map(),

  // There's one for a price, a fact or marks that can't be read, and for each name that's given in
  // two spellings. Such a price or mark is left out above, and such a fact is `unknown`.
  slips: List<Slip> = [],
}

pub fn Bid.mark(self, criterion: Str, evaluator: Str) -> Number? {
  // A mark is the number that's recorded under both names, and is missing if there isn't one.
  claim every number: Number {
    (result == some(number)) == any name, by_evaluator in @marks {
      name == criterion
        and any giver, given in by_evaluator { giver == evaluator and given == some(number) }
    }
  }

  by_evaluator = try @marks.get(criterion)
  try by_evaluator.get(evaluator)
}

// A bid as the file has it.
data Entry {
  bidder: Name,
  received: time.Timestamp,
  price: json.RawJson?,
  price_explained: Bool = false,
  documents: List<Text> = [],
  facts: Map<Text, json.RawJson> = Map(),
  disqualified: List<Name> = [],
  marks: json.RawJson?,
}

Entry is Json

pub type Prices = opened | sealed

pub fn read(source: [u8], prices: Prices) -> List<Bid> {
  claim if succeeds {
    any read_entries(_, _) returned entries { identical(result, to_bids(entries, prices)) }
  }

  to_bids(read_entries(source, prices), prices)
}

fn read_entries(source: [u8], prices: Prices) -> List<Entry> {
  json.decode_strict<List<Entry>>(source) catch e {
    if not json_errors.is_repeated_key_in_raw_json(e) { fail e }

    // The key is somewhere inside a price, a fact or the marks. Only a sealed price may have one.
    match (find_repeated_mark(source), prices) {
      (some(located), _) => fail located
      (none, :opened) => fail e
      (none, :sealed) => read_entries_without_prices(source)
    }
  }
}

data MarkNames { marks: Map<Text, Map<Text, json.RawJson>> = Map() }

MarkNames is Json

// Reads the marks as Maps, so that the error for a repeated key says where it is.
fn find_repeated_mark(source: [u8]) -> json.Error? {
  found = try json.find_read_error<List<MarkNames>>(source)
  if found.cause is :duplicate_name { found } else { none }
}

fn read_entries_without_prices(source: [u8]) -> List<Entry> {
  var entries = json.decode<List<Map<Text, json.RawJson>>>(source)
  for edit fields in entries { _ = fields.swap_remove("price") }
  json.decode_strict<List<Entry>>(json.encode(entries)) catch e {
    fail json.Error { ..e, offset: none }  // It isn't an offset in the file.
  }
}

// A sealed price is dropped unread, so nothing that follows can depend on it.
fn to_bids(take entries: List<Entry>, prices: Prices) -> List<Bid> {
  claim if prices is :sealed {
    identical(result, (old entries).map(entry => Entry { ..entry, price: none }.to_bid()))
  }

  if prices is :sealed {
    for edit entry in entries { entry.price = none }
  }

  entries.map(entry => entry.to_bid())
}

// Entries that differ only in their prices give the quality stage the very same bids.
pub proof fn sealed_prices_have_no_effect(entries: List<Entry>, repriced: List<Entry>) {
  require repriced.size == entries.size,
    every at, entry in entries {
      identical(repriced[at], Entry { ..entry, price: repriced[at].price })
    }

  claim if to_bids(entries, :sealed) returns first and to_bids(repriced, :sealed) returns second {
    identical(first, second)
  }
}

// This can't fail, since it isn't yet known whether the bid is eligible.
fn Entry.to_bid(self) -> Bid {
  claim result.price_explained == @price_explained

  var bid = Bid {
    bidder: @bidder,
    received: @received,
    price: none,
    price_explained: @price_explained,
    documents: @documents,
    disqualified: @disqualified,
  }

  if @price is some(raw) and raw.text() != "null" {
    bid.price = read_value<Number>(raw, :price, "price", edit bid.slips)
  }

  for name, raw in @facts {
    bid.facts[name] = read_value<Fact>(raw, :facts, "facts.{name}", edit bid.slips) else :unknown
  }

  if @marks is some(raw) {
    bid.marks = read_value<Marks>(raw, :marks, "marks", edit bid.slips) else Map()
  }

  bid
}

fn read_value<T: Json + Owned>(
  raw: json.RawJson,
  part: Part,
  path: Str,
  edit slips: List<Slip>,
) -> T? {
  json.decode_strict<T>(raw.text()) catch e {
    full_path = if e.path.is_empty() { path } else { "{path}.{e.path}" }
    slips.push(Slip { part, fault: :unreadable(full_path, "{e.reason}") })
    return none
  }
}
