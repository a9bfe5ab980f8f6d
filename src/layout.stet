// Where things go in the chart, in pixels. Each machine has a vertical lane, and each event has a
// row of its own, which continues to the right of the lanes as a line of text.
import unicode
import ./history { History }
import ./schedule { Schedule }

pub const margin = 28
pub const row_height = 30
pub const lanes_top = 166

const least_lane_gap = 180

// A little more than a character's width in the chart's monospaced font.
const char_width = 7.4

pub data Point { x: Int, y: Int }

// `lanes` has the machines with logs, and then those that the logs only mention.
pub data Layout { lanes: List<Text>, lane_gap: Int, points: List<Point> }

// Whether an event is higher on the page than another just when its row is earlier.
pub spec fn Layout.follows(self, display: Schedule) -> Bool {
  @points.size == display.rows.size and every first, point in @points {
    every second, other in @points {
      (point.y < other.y) == (display.rows[first] < display.rows[second])
    }
  }
}

pub fn Layout.of(history: History) -> Layout {
  claim result.follows(history.display)

  lanes = history.logs.machines + history.logs.absent_machines()
  lane_gap = max(least_lane_gap, widest(lanes) + 44)
  var layout = Layout { lanes, lane_gap, points: [] }
  display = history.display
  for event, node in display.nodes {
    y = lanes_top + (display.rows[event] + 1) * row_height
    layout.points.push(Point { x: layout.lane_x(node.machine), y })
  }

  layout
}

pub fn Layout.lane_x(self, lane: Int) -> Int { margin + @lane_gap / 2 + lane * @lane_gap - 10 }

pub fn Layout.lanes_bottom(self) -> Int { lanes_top + (@points.size + 1) * row_height }

// Where the rows' text begins.
pub fn Layout.table_x(self) -> Int { margin + @lanes.size * @lane_gap - 10 }

pub fn text_width(text: Str) -> Int {
  (F64(unicode.display_width(text)) * char_width).ceil().to_int() else panic("a width is finite")
}

pub fn widest(texts: [Text]) -> Int { texts.map(text => text_width(text)).max() else 0 }
