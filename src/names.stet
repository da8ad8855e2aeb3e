// Decides which names count as the same.
import unicode

// Two names are the same if their keys are. Besides case, the key leaves out what the officer can't
// see in the report: which spaces are between the words, and invisible characters.
pub fn key(name: Str) -> Text {
  var visible = ""
  for c in name.chars {
    if not unicode.is_default_ignorable(c) { visible.push_char(c) }
  }

  unicode.name_key(unicode.words(visible).join(" "))
}
