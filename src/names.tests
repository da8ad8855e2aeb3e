test "a difference other than case, accents and a character's form makes another name" {
  expect key("Form A") != key(each("FormA", "Form-A", "Form B", "Førm A", "Form A."))
}

test "an invisible character doesn't keep an accent from its letter" {
  expect key("Cafe\u{200b}\u{301}") == key("CAFÉ")
}

fn chars_from(first: Char, last: Char) -> List<Char> {
  var chars = List<Char>()
  for code in Int(first)..=Int(last) {
    if Char.of(u32(code)) is some(c) and unicode.category(c) is not :unassigned | :private_use {
      chars.push(c)
    }
  }

  chars
}

fn expect_every_form_to_match(name: Str) {
  forms = [
    unicode.upper(name),
    unicode.lower(name),
    unicode.name_key(name),
    unicode.nfc(name),
    unicode.nfd(name),
    unicode.nfkc(name),
    unicode.nfkd(name),
    name.replace("\u{200b}", ""),
  ]
  for form in forms { expect key(form) == key(name) }
}

test "every character matches itself in either case and in every normal form" {
  for c in chars_from('\u{0}', '\u{10ffff}') { expect_every_form_to_match("{c}a{c}b {c}") }
}

// Each of these splits, joins, moves or vanishes when its case or its form changes.
const awkward =
  "aiIıİßẞςΣᾳᾼιΐǰŉǅﬁ™㎒´éバｶﾞ각 \u{a0}\u{200b}\u{301}\u{323}\u{345}\u{5b8}\u{1dc0}\u{3099}"

test "a name whose characters affect each other matches itself in every form" (picks: List<u8>) {
  chars = awkward.char_list()
  expect_every_form_to_match(picks.map(pick => "{chars[Int(pick) % chars.size]}").join(""))
}

test "any three characters that affect each other match themselves in every form" {
  for a in awkward.chars {
    for b in awkward.chars {
      for c in awkward.chars { expect_every_form_to_match("{a}{b}{c}") }
    }
  }
}

const letters_i = "iIıİ"
const apostrophes = "'\u{2018}\u{2019}\u{2bc}"
const hyphens = "-\u{2010}\u{2011}\u{2012}\u{2013}\u{2014}\u{2015}\u{2212}"

test "there's one letter i, one apostrophe and one hyphen" {
  alike = each(letters_i, apostrophes, hyphens).char_list()
  for c in alike { expect key("a{c}b") == key("a{alike[0]}b") }
}

test "an accent is ignored, but an iota below a letter is the iota that capitals make it" {
  for accent in chars_from('\u{300}', '\u{36f}') {
    expect key("α{accent}β") == key(if accent == '\u{345}' { "ΑΙΒ" } else { "ΑΒ" })
  }
}

test "any other character, a mark included, makes a name of its own" {
  var keys = Set.of([key("ab"), key("a b")])
  for c in chars_from('\u{0}', '\u{10ffff}') {
    is_ignored = c.is_space() or unicode.is_default_ignorable(c) or 0x300 <= Int(c) <= 0x36f
    is_variant = unicode.nfkd(unicode.fold_full("{c}")) != "{c}"
      or [letters_i, apostrophes, hyphens].any(alike => alike[1..].contains("{c}"))
    if not is_ignored and not is_variant { expect keys.add(key("a{c}b")) }
  }
}
