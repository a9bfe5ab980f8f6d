import ./influence { Bearing }
import ./layout { Point }
import ./model { Faults }
import ./picture { Picture }
import ./samples { history_of }

// Whether the outline of the region with this class passes below the event, on its lane.
fn covers(markup: Str, class: Str, layout: Layout, event: Size) -> Bool {
  rest = markup.cut_text("<g class='{class}'").1 else return false
  outline = rest.cut_text("points='").1 else panic("a region has an outline")
  at = layout.points[event]
  outline.cut('\'').0.split(' ').any(corner => {
    (x, some(y)) = corner.cut(',') else panic("a corner is x,y")
    x.to_int() == at.x - shoulder and y.to_int() is some(bottom) and bottom > at.y
  })
}

test "a shade covers just the events that bear on its own" (seed: u64, faults: Faults) {
  history = history_of(model.random_trace(seed, 12, faults)) else return
  layout = Layout.of(history)
  for on in history.display.events {
    markup = shade(history, layout, 1000, on).into_text()
    for event in history.display.events {
      seen: Bearing = if covers(markup, "certain", layout, event) {
        if event == on { :itself } else { :certain }
      } else if covers(markup, "possible", layout, event) {
        :possible
      } else {
        :unrelated
      }

      expect seen == history.causes.influence.bearing(event, on)
    }
  }
}

table color(bearing: Bearing) -> Str? {
  :itself or :certain => Shade.certain.color
  :possible           => Shade.possible.color
  :unrelated          => none
}

test "each event has its bearing's color, on its lane and behind its text" (
  seed: u64,
  faults: Faults,
) {
  history = history_of(model.random_trace(seed, 12, faults)) else return
  picture = Picture.of(history)
  text_x = Layout.of(history).table_x()
  for on in history.display.events {
    shade = picture.shade_of(on)
    expect picture.ringed(shade) == on
    for event, at in picture.points {
      expected = color(history.causes.influence.bearing(event, on))
      (top, bottom) = (at.y - half_row, at.y + half_row - 1)
      for point in [at, Point { x: text_x, y: top }, Point { x: text_x + 400, y: bottom }] {
        expect picture.color_at(shade, point) == expected
      }
    }
  }
}

test "the chart opens with the selected event's shade" (seed: u64, faults: Faults, pick: u8) {
  history = history_of(model.random_trace(seed, 12, faults)) else return
  if history.logs.events.is_empty() { return }
  selected = Int(pick) % history.logs.events.size
  picture = Picture.of(history, selected)
  expect picture.initial_shade() == picture.shade_of(selected)
}
