import ./model { Faults }
import ./samples { written_and_read }

// The table's rows, each without its mark, and the marks. A blank line comes before and after them.
fn rows_of(output: Str) -> (List<Text>, List<Text>) {
  rows = output.split_text("\n\n").get(1) else panic("the table follows the title")
  (rows.lines().map(row => Text(row[1..].trim())), rows.lines().map(row => Text(row[..1])))
}

test "the table has each event once, in order, with its verdict and its mark" (
  seed: u64,
  faults: Faults,
  pick: u8,
) {
  trace = model.random_trace(seed, 16, faults)
  if trace.steps.is_empty() { return }
  history = History.of(written_and_read(trace, seed), :at_most_once) catch _ { return }
  selected = Int(pick) % trace.steps.size
  (rows, marks) = rows_of(text(history, selected))
  expect rows.size == trace.steps.size
  for row, event in history.causes.order.events {
    expect rows[row].starts_with("{history.logs.label(event)} ")
    expect rows[row].cut('[').1?.trim_suffix("]") == wording.line(history, event).verdict?.text
    expect marks[row] == match history.causes.influence.bearing(event, selected) {
      :itself => ">"
      :certain => "*"
      :possible => "?"
      :unrelated => " "
    }
  }
}
