import ./model { Faults }
import ./picture { Picture }
import ./samples { logs_of }
import ./timing_model

fn chart_of(texts: [Str]) -> Text { svg(History.of(logs_of(texts), :at_most_once), none) }

test "has a lane for each machine, and a dashed one for a machine with no log" {
  chart = chart_of(["a: send m to c", "b:"])
  expect chart.count(`class="lane"`) == 2 and chart.count(`class="lane absent"`) == 1
}

test "draws each kind of message in its own way" {
  chart = chart_of([
    "a: send m to b; send m to b; send n to b; send o to b; send p to c",
    "b: recv m from a; recv n from a",
  ])

  // The legend has one of each too.
  expect ["sure", "ambiguous", "lost", "unknown"].map(kind => chart.count("\"arrow {kind}\""))
    == [2, 3, 2, 2]
  expect chart.count(">?</text>") == 1
}

test "a send with no receipt in an incomplete log is gray, and has no cross" {
  chart = chart_of(["a: send m to b; recv ok from b", "b:"])
  expect chart.contains("<tspan class='unknown'>[no receipt logged]</tspan>")
  expect not chart.contains("class='loss'")

  // The legend has one of each too, and the reply's other end is unknown.
  expect ["lost", "unknown"].map(kind => chart.count("\"arrow {kind}\"")) == [1, 3]
}

test "nothing in a log can become markup" {
  chart = chart_of(["<a>: send <script> to \"&; note </svg>\u{1}"])
  expect not chart.contains("<script") and not chart.contains("<a>") and not chart.contains("\u{1}")
  expect chart.count("</svg>") == chart.count("<svg")
}

test "says in words what's ambiguous, beside the receipt and below the chart" {
  chart = chart_of(["a: send m to b; send m to b", "b: recv m from a"])
  expect chart.contains("[ambiguous: attempt 1 or 2]")
    and chart.contains("Maybe lost: attempt 1 or 2.")
}

test "a timeline changes no order, arrow, verdict or shade" (seed: u64, faults: Faults, pick: u8) {
  history = (timing_model.random_run(seed, faults, jumps: true) else return).history()
  timeline = Timeline.of(history, Int(pick) % history.logs.events.size)
  (plain, timed) = (Picture.of(history), Picture.of(history, none, timeline))
  expect timed.points == plain.points and timed.arrows == plain.arrows
  for on in history.causes.order.events {
    expect verdict_beside(timed, on) == verdict_beside(plain, on)
    (plain_shade, timed_shade) = (plain.shade_of(on), timed.shade_of(on))
    for at in plain.points {
      expect timed.color_at(timed_shade, at) == plain.color_at(plain_shade, at)
    }
  }
}

fn verdict_beside(picture: Picture, event: Size) -> Text? {
  texts = picture.texts_beside(event)
  texts[texts.size - 1].cut('[').1?.cut(']').0
}
