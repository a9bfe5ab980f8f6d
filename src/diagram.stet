// Draws the lanes, the events on them and the arrows between them.
import markup
import unicode
import ./arrows { Stub }
import ./history { History }
import ./layout { Layout, Point, lanes_top, row_height, text_width }
import ./trace { Action }

pub table Stroke | color: Literal | dashes: Literal | tip: Literal {
  sure           | "#27496d"      | "none"          | "M-9 -4 L0 0 L-9 4 Z"
  ambiguous      | "#c46f00"      | "6 4"           | "M-9 -4 L0 0 L-9 4 Z"
  lost           | "#c52222"      | "none"          | "M-4 -4 L4 4 M-4 4 L4 -4"
  unknown        | "#66727f"      | "2 3"           | "M-8 -4 L0 0 L-8 4 L0 0"
}

const dot_radius = 5
const mark_radius = 8  // The question mark on an ambiguous receipt.

pub fn draw(history: History, layout: Layout) -> Html {
  proved require layout.follows(history.display)

  var parts = List.filled_by(layout.lanes.size, index => lane(history, layout, index))
  var tags = List<Html>(), tagged = Set<Size>()
  drawn = arrows.all(history)
  for each in drawn {
    (from, to) = (layout.points[each.send], layout.points[each.receipt])
    (stroke, setback): (Stroke, Int) = if each.is_ambiguous {
      (:ambiguous, mark_radius)
    } else {
      (:sure, dot_radius)
    }

    parts.push(arrow(from, to, stroke, setback))
    if tagged.add(each.send) { tags.push(tag(history.action(each.send), from, to)) }
  }

  for (event, stub) in arrows.stubs(history, drawn) {
    (here, far) = (layout.points[event], far_end(history, layout, event, stub))
    parts.push(match stub {
      :lost => arrow(here, far, :lost, setback: 0)
      :to_unknown => arrow(here, far, :unknown, setback: 0)
      :from_unknown => arrow(far, here, :unknown, setback: mark_radius)
    })

    tags.push(tag(history.action(event), here, far))
  }

  dots = List.filled_by(layout.points.size, event => dot(history, event, layout.points[event]))
  "{parts}{tags}{dots}"
}

fn lane(history: History, layout: Layout, index: Size) -> Html {
  (name, x) = (layout.lanes[index], layout.lane_x(index))
  has_log = index < history.logs.machines.size
  class: Literal = if has_log { "lane" } else { "lane absent" }
  fill: Literal = if has_log { "#1f2933" } else { "#8793a0" }
  half = text_width(name) / 2 + 12
  """
    <path class="{class}" d="M{x} {lanes_top} V{layout.lanes_bottom()}"/>
    <rect x="{x - half}" y="{lanes_top - 26}" width="{half * 2}" height="26" rx="5" fill="{fill}"/>
    <text class="machine" x="{x}" y="{lanes_top - 9}">{name}</text>

    """
}

// A stub points along its message's way, and stays within its row and short of the next lane.
fn far_end(history: History, layout: Layout, event: Size, stub: Stub) -> Point {
  peer = history.action(event).peer() else panic("a note has no stub")
  peer_x = layout.lane_x(layout.lanes.find(peer) else panic("every peer has a lane"))
  here = layout.points[event]
  x = here.x + (peer_x - here.x).sign() * layout.lane_gap * 7 / 10
  drop = row_height * 4 / 10
  Point { x, y: if stub is :from_unknown { here.y - drop } else { here.y + drop } }
}

// The tip stops `setback` short of `to`, to leave room for a dot there.
pub fn arrow(from: Point, to: Point, stroke: Stroke, setback: Int) -> Html {
  // No message arrives before it leaves.
  proved require from.y < to.y

  angle = F64(to.y - from.y).atan2(F64(to.x - from.x)).to_degrees().to_fixed(1)
  place = "translate({to.x} {to.y}) rotate({angle}) translate({-setback})"
  """
    <g class="arrow {stroke.name}" stroke="{stroke.color}"><line x1="{from.x}" y1="{from.y}" x2="{to.x}" y2="{to.y}" stroke-dasharray="{stroke.dashes}"/><path d="{stroke.tip}" fill="{stroke.color}" transform="{place}"/></g>

    """
}

// Writes the message's name along an arrow. Tags at the arrows' middles would collide wherever two
// arrows cross, so each goes beside `from`, which is an event with a row to itself.
fn tag(action: Action, from: Point, to: Point) -> Html {
  text: Text = match action {
    :send(message, 1) | :receive(message, _) => unicode.truncate(message.name, 14)
    :send(message, attempt) => "{unicode.truncate(message.name, 12)} #{attempt}"
    :note => panic("a note has no arrow")
  }

  slope = F64(to.y - from.y) / F64(to.x - from.x)
  place = "translate({from.x} {from.y}) rotate({slope.atan().to_degrees().to_fixed(1)})"
  (x, anchor): (Int, Literal) = if to.x > from.x { (14, "start") } else { (-14, "end") }
  """
    <g transform="{place}" text-anchor="{anchor}">
    <text class="tag halo" x="{x}" y="-5">{text}</text><text class="tag" x="{x}" y="-5">{text}</text>
    </g>

    """
}

fn dot(history: History, event: Size, at: Point) -> Html {
  match history.action(event) {
    :note => "<rect x='{at.x - 4}' y='{at.y - 4}' width='8' height='8' fill='#fff' stroke='#66727f' stroke-width='1.6'/>\n"
    :receive(_, _) if history.causes.pairing.is_ambiguous(event) => question_mark(at)
    else => "<circle cx='{at.x}' cy='{at.y}' r='{dot_radius}' fill='{Stroke.sure.color}'/>\n"
  }
}

fn question_mark(at: Point) -> Html {
  """
    <circle cx="{at.x}" cy="{at.y}" r="{mark_radius}" fill="{Stroke.ambiguous.color}"/>
    <text class="machine" x="{at.x}" y="{at.y + 4}">?</text>

    """
}
