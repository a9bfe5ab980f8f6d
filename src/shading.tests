import ./influence { Bearing }
import ./layout { Point }
import ./model { Faults }
import ./picture { Picture }
import ./samples { history_of, logs_of }

table color(bearing: Bearing) -> Str? {
  :itself or :certain => Shade.certain.color
  :possible           => Shade.possible.color
  :unrelated          => none
}

fn expect_true_colors(history: History) {
  picture = Picture.of(history)
  (text_left, text_right) = (Layout.of(history).table_x(), picture.width() - margin - 1)
  for on in history.display.events {
    shade = picture.shade_of(on)
    expect picture.ringed(shade) == on
    for event, at in picture.points {
      expected = color(history.causes.influence.bearing(event, on))
      (top, bottom) = (at.y - half_row, at.y + half_row - 1)
      points = [
        at,
        Point { x: at.x - shoulder, y: at.y },
        Point { x: text_left, y: top },
        Point { x: text_right, y: bottom },
      ]

      for point in points { expect picture.color_at(shade, point) == expected }
    }
  }
}

test "each event has its bearing's color, on its lane and behind its text" (
  seed: u64,
  faults: Faults,
) {
  history = history_of(model.random_trace(seed, 12, faults)) else return
  expect_true_colors(history)
}

test "a chart with little room for its text is shaded to its edge" {
  trace = model.random_trace(401, 12, Faults { drops_lines: true, withholds_log: true })
  expect_true_colors(history_of(trace) else panic("this trace has an explanation"))
}

test "each kind of region has its own class and color" {
  history = History.of(logs_of(["a: send m to b; send m to b", "b: recv m from a"]), :at_most_once)
  shade = Picture.of(history).shade_of(2)
  expect shade.contains("<g class='certain' fill='{Shade.certain.color}'>")
  expect shade.contains("<g class='possible' fill='{Shade.possible.color}'>")
  expect color(:certain) != color(:possible)
}

test "the chart opens with the selected event's shade" (seed: u64, faults: Faults, pick: u8) {
  history = history_of(model.random_trace(seed, 12, faults)) else return
  if history.logs.events.is_empty() { return }
  selected = Int(pick) % history.logs.events.size
  picture = Picture.of(history, selected)
  expect picture.initial_shade() == picture.shade_of(selected)
}
