import ./layout { Point, lanes_top, row_height }
import ./model { Faults }
import ./picture { Picture }
import ./samples { logs_of }
import ./timing_model

fn chart_of(texts: [Str]) -> Text { svg(History.of(logs_of(texts), :at_most_once), none) }

test "has a lane for each machine, and a dashed one for a machine with no log" {
  chart = chart_of(["a: send m to c", "b:"])
  expect chart.count(`class="lane"`) == 2 and chart.count(`class="lane absent"`) == 1
}

test "draws each kind of message in its own way" {
  chart = chart_of([
    "a: send m to b; send m to b; send n to b; send o to b; send p to c",
    "b: recv m from a; recv n from a",
  ])

  // The legend has one of each too.
  expect ["sure", "ambiguous", "lost", "unknown"].map(kind => chart.count("\"arrow {kind}\""))
    == [2, 3, 2, 2]
  expect chart.count(">?</text>") == 1
}

test "a send with no receipt in an incomplete log is gray, and has no cross" {
  chart = chart_of(["a: send m to b; recv ok from b", "b:"])
  expect chart.contains("<tspan class='unknown'>[no receipt logged]</tspan>")
  expect not chart.contains("class='loss'")

  // The legend has one of each too, and the reply's other end is unknown.
  expect ["lost", "unknown"].map(kind => chart.count("\"arrow {kind}\"")) == [1, 3]
}

test "a send with a stray is gray, and has no cross" {
  chart = chart_of(["a.log.1: send m to b", "b: recv m from a"])
  expect chart.contains("<tspan class='unknown'>[no receipt logged]</tspan>")
  expect not chart.contains("class='loss'")

  // The legend has one of each too, and the stray's other end is unknown.
  expect ["lost", "unknown"].map(kind => chart.count("\"arrow {kind}\"")) == [1, 3]
}

test "nothing in a log can become markup" {
  chart = chart_of(["<a>: send <script> to \"&; note </svg>\u{1}"])
  expect not chart.contains("<script") and not chart.contains("<a>") and not chart.contains("\u{1}")
  expect chart.count("</svg>") == chart.count("<svg")
}

test "says in words what's ambiguous, beside the receipt and below the chart" {
  chart = chart_of(["a: send m to b; send m to b", "b: recv m from a"])
  expect chart.contains("[ambiguous: attempt 1 or 2]")
    and chart.contains("Maybe lost: attempt 1 or 2.")
}

test "a timeline changes no order, arrow, verdict or shade" (seed: u64, faults: Faults, pick: u8) {
  history = (timing_model.random_run(seed, faults, jumps: true) else return).history()
  timeline = Timeline.of(history, Int(pick) % history.logs.events.size)
  (plain, timed) = (Picture.of(history), Picture.of(history, none, timeline))
  expect timed.points == plain.points and timed.arrows == plain.arrows
  for on in history.display.events {
    expect timed.verdict_beside(on) == plain.verdict_beside(on)
    expect timed.colors(on) == plain.colors(on)
  }
}

test "by time, rows are evenly spaced, and each keeps its text, its mark and its shades" (
  seed: u64,
  faults: Faults,
  pick: u8,
) {
  history = (timing_model.random_run(seed, faults, jumps: true) else return).history()
  timeline = Timeline.of(history, Int(pick) % history.logs.events.size)
  sorted = history.sorted_by_time(timeline.times)
  (by_cause, by_time) = (Picture.of(history, none, timeline), Picture.of(sorted, none, timeline))
  expect by_time.width() == by_cause.width()
  for row, event in sorted.display.events {
    (was, now) = (by_cause.points[event], by_time.points[event])
    expect now == Point { x: was.x, y: lanes_top + (row + 1) * row_height }
    expect by_time.cells_beside(event) == by_cause.cells_beside(event)
    expect by_time.question_marks().has(now) == by_cause.question_marks().has(was)
    expect by_time.colors(event) == by_cause.colors(event)
  }
}

test "by time, a receipt above a later retry has no arrow from it, but is still ambiguous" {
  history = History.of(logs_of(["a: recv m from b", "b: send m to a; send m to a"]), :at_most_once)
  timeline = Timeline.of(history, 1)
  picture = Picture.of(history.sorted_by_time(timeline.times), none, timeline)
  expect picture.links() == [("ambiguous", 1, 0), ("unknown", 2, none)]
  expect picture.question_marks() == [picture.points[0]]
  expect picture.verdict_beside(0) == "ambiguous: attempt 1 or 2"
}
