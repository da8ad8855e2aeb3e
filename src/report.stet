// Writes the report for the terminal. Nothing is decided here.
import printf
import unicode
import ./rules { Rules }

type Page { text: Text = "" }

// Names come from suppliers, so one mustn't be able to forge a line or control the terminal.
fn Page.line(edit self, line: Str) { @text.add("{printf.replace_control_chars(line)}\n") }

fn Page.heading(edit self, title: Str) { @text.add("\n{title}\n") }

fn Page.columns(edit self, indent: Str, rows: [List<Text>], alignments: [unicode.Align]) {
  for line in unicode.format_table(rows, alignments).lines() { @line("{indent}{line}") }
}

pub fn write(rules: Rules) -> Text {
  var page = Page {}
  page.line(rules.title)
  page.add_rules(rules)
  page.text
}

fn Page.add_rules(edit self, rules: Rules) {
  @heading("PUBLISHED RULES")
  var rows: List<List<Text>> = [["Deadline", "{rules.deadline}"]]
  for document in rules.required_documents { rows.push(["Document", document]) }

  rows.push(["Weight {rules.price_weight}", "Price, in {rules.currency}"])
  for criterion in rules.criteria {
    rows.push(["Weight {criterion.weight}", "{criterion.name}, out of {criterion.max_mark}"])
  }

  if not rules.evaluators.is_empty() { rows.push(["Evaluators", rules.evaluators.join(", ")]) }
  @columns("  ", rows, [])
}
