// Lays out lines, headings and columns. All that's put on a page is made safe to show.
import unicode
import ./safe_text { safe }

pub type Page { pub readonly text: Text }

pub fn Page.new() -> Page { Page { text: "" } }

pub fn Page.line(edit self, line: Str) { @text.add("{safe(line)}\n") }

pub fn Page.heading(edit self, title: Str) {
  if not @text.is_empty() { @line("") }
  @line(title)
}

pub fn Page.columns(edit self, indent: Str, rows: [List<Text>], alignments: [unicode.Align]) {
  for line in unicode.format_table(rows, alignments).lines() { @line("{indent}{line}") }
}

pub fn item(text: Str) -> Text {
  claim result == "  - {safe(text)}\n"

  "  - {safe(text)}\n"
}
