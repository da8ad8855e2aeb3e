// Inputs that several subjects' scenes generate.
import ../model { Entry, Gap, Offer, Tie }

pub type Offers = List<Offer> where it.size <= 12
pub type Ties = List<Tie> where it.size <= 4

// Unlike an offer, a draft may be incomplete, or share its supplier with another.
pub type Supplier = acme | bolt | crane | delta | eagle
pub data Draft { supplier: Supplier, offer: Offer, gaps: (Gap, Gap)? }
pub type Drafts = List<Draft> where it.size <= 6

pub fn entries_of(drafts: [Draft]) -> List<Entry> {
  drafts.map(draft => Entry {
    bidder: if draft.offer.is_shouted {
      draft.supplier.name.upper_ascii()
    } else {
      "{draft.supplier.name}"
    },
    offer: draft.offer,
    gaps: if draft.gaps is some((first, second)) { [first, second] } else { [] },
  })
}

// What a file might have in place of a price, a fact or a mark.
pub table Junk | text: Str {
  null         | "null"
  word         | `"n/a"`
  empty        | `""`
  commas       | `"41,000"`
  exponent     | "1e-9"
  yes          | "true"
  list         | "[1]"
  object       | `{"Ana": {}}`
}
