import ./model { Faults }
import ./picture { Cell, Picture }
import ./samples { history_of }
import ./timing_model

test "each event's label and verdict are written in its own row" (seed: u64, faults: Faults) {
  history = history_of(model.random_trace(seed, 16, faults)) else return
  picture = Picture.of(history)
  for event in history.display.events {
    expect picture.cells_beside(event)[0].text == history.logs.label(event)
    expect picture.verdict_beside(event) == wording.line(history, event).verdict?.text
  }
}

test "each event's time is under its heading, and no columns overlap" (seed: u64, faults: Faults) {
  history = (timing_model.random_run(seed, faults, jumps: true) else return).history()
  timeline = Timeline.of(history, 0)
  picture = Picture.of(history, none, timeline)
  headings = picture.headings()
  expect headings[2].text == "time from T"
  expect_apart(headings, picture.width())
  for event in history.display.events {
    cells = picture.cells_beside(event)
    expect cells[3] == Cell { x: headings[2].x, text: timeline.times[event].as_time() }
    expect_apart(cells, picture.width())
  }
}

test "headings don't overlap where their columns are narrower than they are" {
  history = History.of(samples.logs_of(["a: note"]), :at_most_once)
  picture = Picture.of(history, none, Timeline.of(history, 0))
  what_x = picture.cells_beside(0)[4].x
  expect_apart(picture.headings(), what_x)
}

// Each cell ends at least a space short of the next, and the last short of `right`.
fn expect_apart(cells: [Cell], right: Int) {
  for index, cell in cells {
    expect cell.x + text_width("{cell.text} ") <= (cells.get(index + 1)?.x else right)
  }
}

test "a time in transit is between the verdict and the remark" {
  logs =
    samples.logs_of(["a: send m to b; recv ok from b in time", "b: recv m from a; send ok to a"])
  history = History.of(logs, :at_most_once)
  picture = Picture.of(history, none, Timeline.of(history, 0))
  expect picture.cells_beside(1)[4].text == "receive ok from b [sent at b:2] (took 0s) in time"
}
