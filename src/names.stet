// Decides which names count as the same.
import unicode

// Two names are the same if their keys are. The key leaves out case, accents and the form of a
// character, and what the officer can't see in the report: which spaces are between the words, and
// invisible characters.
pub fn key(name: Str) -> Text {
  // Case is folded after the split, which can bring out capitals, as in ™.
  var plain = ""
  for c in unicode.fold_full(unicode.nfkd(name)).chars {
    if not unicode.is_default_ignorable(c) and counts_as(c) is some(kept) { plain.push_char(kept) }
  }

  // Marks that have come together are put in their standard order.
  unicode.words(unicode.nfd(plain)).join(" ")
}

// Folding turns an iota below a letter into ι. Each ι is turned back into that mark here, so that
// it doesn't matter whether the letter's other marks come before it or after it.
table counts_as(folded: Char) -> Char? {
  '\u{300}'..='\u{36f}'                 => none  // These are the accents, which include the dot of İ.
  'ı'                                   => 'i'
  'ι'                                   => '\u{345}'
  '\u{2018}' or '\u{2019}' or '\u{2bc}' => '\''
  '\u{2010}'..='\u{2015}' or '\u{2212}' => '-'
  else                                  => folded
}
