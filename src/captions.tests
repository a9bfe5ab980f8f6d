import ./model { Faults }
import ./picture { Picture }
import ./samples { history_of }
import ./timing_model

test "each event's label and verdict are written in its own row" (seed: u64, faults: Faults) {
  history = history_of(model.random_trace(seed, 16, faults)) else return
  picture = Picture.of(history)
  for event in history.display.events {
    texts = picture.texts_beside(event)
    expect texts[0] == history.logs.label(event)

    verdict = texts[texts.size - 1].cut('[').1?.cut(']').0
    expect verdict == wording.line(history, event).verdict?.text
  }
}

test "each event's time is under its heading, and no columns overlap" (seed: u64, faults: Faults) {
  history = (timing_model.random_run(seed, faults, jumps: true) else return).history()
  timeline = Timeline.of(history, 0)
  picture = Picture.of(history, none, timeline)
  headings = picture.cells_at(lanes_top - 9)
  expect headings[2].1 == "time from T"
  expect_apart(headings, picture.width())
  for event, at in picture.points {
    cells = picture.cells_at(at.y + 4)
    expect cells[3] == (headings[2].0, timeline.times[event].as_time())
    expect_apart(cells, picture.width())
  }
}

test "headings don't overlap where their columns are narrower than they are" {
  history = History.of(samples.logs_of(["a: note"]), :at_most_once)
  picture = Picture.of(history, none, Timeline.of(history, 0))
  what_x = picture.cells_at(picture.points[0].y + 4)[4].0
  expect_apart(picture.cells_at(lanes_top - 9), what_x)
}

// Each cell ends at least a space short of the next, and the last short of `right`.
fn expect_apart(cells: [(Int, Text)], right: Int) {
  for index, (x, text) in cells {
    expect x + text_width("{text} ") <= (cells.get(index + 1)?.0 else right)
  }
}

test "a time in transit is between the verdict and the remark" {
  logs =
    samples.logs_of(["a: send m to b; recv ok from b in time", "b: recv m from a; send ok to a"])
  history = History.of(logs, :at_most_once)
  picture = Picture.of(history, none, Timeline.of(history, 0))
  expect picture.cells_at(picture.points[1].y + 4)[4].1
    == "receive ok from b [sent at b:2] (took 0s) in time"
}
