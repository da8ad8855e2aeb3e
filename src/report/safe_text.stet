// Makes other people's text safe to show.
import printf

spec fn without_direction_marks(chars: [Char]) -> [Char] {
  chars.filter(c => c != '\u{200e}' and c != '\u{200f}' and c != '\u{61c}')
}

// Names come from suppliers, so one mustn't be able to forge a line or control the terminal.
pub fn safe(text: Str) -> Text {
  // A direction mark is left out, any other control character is U+FFFD, and the rest is kept.
  claim result.chars.remaining()
    == without_direction_marks(text.chars.remaining())
      .map(c => if c.is_unsafe_to_print() { '\u{fffd}' } else { c })

  var kept = ""
  kept.reserve(text.size)
  for c in text.chars {
    invariant kept.chars.remaining() + without_direction_marks(_rest.chars.remaining())
      == without_direction_marks(text.chars.remaining())

    if c is not '\u{200e}' | '\u{200f}' | '\u{61c}' { kept.push_char(c) }
  }

  printf.replace_control_chars(kept)
}
