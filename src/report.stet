// Shows a payment's history as text.
import printf
import unicode
import ./findings
import ./history { History }
import ./influence { Bearing }
import ./timeline { Timeline }
import ./wording

table mark(bearing: Bearing) -> Str {
  :itself    => ">"
  :certain   => "*"
  :possible  => "?"
  :unrelated => ""
}

pub fn text(history: History, selected: Size?, timeline: Timeline? = none) -> Text {
  var rows = List<List<Text>>()
  for event in history.display.events {
    line = wording.line(history, event, timeline)
    verdict = if line.verdict is some(found) { "[{found.text}]" } else { "" }
    what =
      [line.deed, verdict, line.transit, line.remark].filter(part => not part.is_empty()).join(" ")
    var row: List<Text> = [line.label, line.clock, line.gap, what]
    if line.time is some(time) { row.insert(row.size - 1, time) }
    if selected is some(on) {
      row.insert(0, mark(history.causes.influence.bearing(event, on)))
    }

    rows.push(row)
  }

  var output = printf.replace_control_chars("Payment {history.logs.payment}") + "\n\n"
  output.add(unicode.format_table(rows, []))
  if selected is not none {
    output.add("\n> selected   * must have come before it   ? may have influenced it\n")
  }

  found = findings.of(history, timeline)
  if not found.is_empty() { output.add("\n") }
  for finding in found {
    output.add("- {printf.replace_control_chars(finding.text)}\n")
  }

  output
}
