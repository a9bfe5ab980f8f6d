// Reads a finished SVG back, so that tests can check what a viewer sees and not what was meant.
import ./chart
import ./history { History }
import ./layout { Point, lanes_top, margin }
import ./timeline { Timeline }

pub data Lane { name: Text, x: Int }

// `tip` is where the head is drawn, and `heading` is how far it's turned from pointing right.
pub data DrawnArrow { kind: Text, from: Point, to: Point, tip: Point, heading: F64 }

// `points` has each event's place, which is found by its row's label and its machine's lane.
pub data Picture { svg: Text, lanes: List<Lane>, points: List<Point>, arrows: List<DrawnArrow> }

pub fn Picture.of(history: History, selected: Size? = none, timeline: Timeline? = none) -> Picture {
  svg = chart.svg(history, selected, timeline)
  lanes = pieces(svg, `<path class="lane`).map(lane => Lane {
    name: between(between(lane, `<text class="machine"`, "<"), ">", "<"),
    x: number(lane, `d="M`),
  })

  rows = pieces(svg, `<rect class="row"`)
  expect rows.size == history.logs.events.size
  points = List.filled_by(rows.size, event => {
    row = rows.first_where(row => between(row, "<title>", "\n") == history.logs.label(event))
      else panic("every event has a row")
    y = number(row, ` y="`) + number(row, ` height="`) / 2
    Point { x: lanes[history.logs.events[event].machine].x, y }
  })

  // The legend's arrows come before the lanes.
  diagram = svg.cut_text(`<path class="lane`).1 else panic("there's a lane")
  Picture { svg, lanes, points, arrows: pieces(diagram, `<g class="arrow `).map(read_arrow) }
}

fn read_arrow(markup: Text) -> DrawnArrow {
  tip = between(markup, "translate(", ")")
  DrawnArrow {
    kind: markup.cut('"').0,
    from: Point { x: number(markup, `x1="`), y: number(markup, `y1="`) },
    to: Point { x: number(markup, `x2="`), y: number(markup, `y2="`) },
    tip: Point { x: number(tip, ""), y: number(tip, " ") },
    heading: between(markup, "rotate(", ")").to_float() else panic("an angle is a number"),
  }
}

pub fn Picture.event_at(self, point: Point) -> Size? { @points.find(point).map(at => Size(at)) }

// An arrow's kind, and the events at its tail and its head. A stub has an event at just one end.
pub type Link = (Text, Size?, Size?)

pub fn Picture.links(self) -> List<Link> {
  @arrows.map(arrow => (arrow.kind, @event_at(arrow.from), @event_at(arrow.to)))
}

// A text element to the right of the lanes: where it begins, and what it reads as.
pub data Cell { x: Int, text: Text }

pub fn Picture.headings(self) -> List<Cell> { @cells_at(lanes_top - 9) }

pub fn Picture.cells_beside(self, event: Size) -> List<Cell> { @cells_at(@points[event].y + 4) }

pub fn Picture.verdict_beside(self, event: Size) -> Text? {
  cells = @cells_beside(event)
  cells[cells.size - 1].text.cut('[').1?.cut(']').0
}

fn Picture.cells_at(self, baseline: Int) -> List<Cell> {
  table = between(@svg, `<g class="over">`, `<path class="lane`)
  pieces(table, "<text").filter(text => number(text, ` y="`) == baseline).map(text => {
    words = pieces(text.cut_text("</text>").0, ">").map(piece => Text(piece.cut('<').0)).join("")
    Cell { x: number(text, ` x="`), text: words.trim().replace("&#39;", "'") }
  })
}

pub fn Picture.width(self) -> Int { number(@svg, ` width="`) }

// The centers of the question marks on the lanes.
pub fn Picture.question_marks(self) -> List<Point> {
  pieces(@svg, "<circle ")
    .filter(circle => between(circle, "/>", "</text>").ends_with(">?"))
    .map(circle => Point { x: number(circle, `cx="`), y: number(circle, `cy="`) })
}

// The shade that's shown when the chart opens.
pub fn Picture.initial_shade(self) -> Text { between(@svg, `<g class="initial">`, "</g>\n") }

// The shade that's shown while this event's row has the focus. It follows that row.
pub fn Picture.shade_of(self, event: Size) -> Text {
  row = pieces(@svg, `<rect class="row"`)
      .first_where(row => number(row, ` y="`) + number(row, ` height="`) / 2 == @points[event].y)
    else panic("every event has a row")
  between(row, `<g class="shade" display="none">`, "</g>\n")
}

// The event that a shade has its ring around.
pub fn Picture.ringed(self, shade: Str) -> Size? {
  @event_at(Point { x: number(shade, `cx="`), y: number(shade, `cy="`) })
}

// The color that a shade leaves at a point, where later regions are painted over earlier ones.
pub fn Picture.color_at(self, shade: Str, at: Point) -> Text? {
  region =
    try pieces(shade, "<g ").last_where(each => is_in_outline(each, at) or @is_in_band(each, at))
  between(region, "fill='", "'")
}

// Each event's color, on its lane and behind its text, while this one is selected.
pub fn Picture.colors(self, selected: Size) -> List<(Text?, Text?)> {
  (shade, text_x) = (@shade_of(selected), @width() - margin - 1)
  @points.map(at => (@color_at(shade, at), @color_at(shade, Point { x: text_x, y: at.y })))
}

// A point is inside a polygon if an odd number of its edges pass below that point.
fn is_in_outline(region: Str, at: Point) -> Bool {
  corners = between(region, "points='", "'")
    .split(' ')
    .map(corner => Point { x: number(corner, ""), y: number(corner, ",") })
  var is_inside = false
  for index, a in corners {
    b = corners[(index + 1) % corners.size]
    if (a.x <= at.x) != (b.x <= at.x) and a.y + (b.y - a.y) * (at.x - a.x) / (b.x - a.x) > at.y {
      is_inside = not is_inside
    }
  }

  is_inside
}

// Each nested svg shows as much of a path of rectangles as fits in it.
fn Picture.is_in_band(self, region: Str, at: Point) -> Bool {
  pieces(region, "<svg ").any(clip => {
    path = between(@svg, "<path id='{between(clip, "href='#", "'")}' d='", "'")
    at.x < number(clip, "width='")
      and at.y < number(clip, "height='")
      and pieces(path, "M").any(band => {
        top = number(band, " ")
        number(band, "") <= at.x < number(band, "H") and top <= at.y < top + number(band, "v")
      })
  })
}

// The text after each `start`, up to the next.
fn pieces(text: Str, start: Str) -> List<Text> {
  copy text.split_text(start).map(piece => Text(piece))[1..]
}

// The text after the first `start`, up to the next `end` if there is one.
fn between(text: Str, start: Str, end: Str) -> Text {
  (text.cut_text(start).1 else panic("expected {start}")).cut_text(end).0
}

const digits = ascii_set("-0123456789")

fn number(text: Str, start: Str) -> Int {
  rest = text.cut_text(start).1 else panic("expected {start}")
  rest[..rest.skip(0, digits)].to_int() else panic("expected a number after {start}")
}
