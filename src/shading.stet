// Shades what could have influenced an event. Every event's shade is in the SVG, hidden until its
// row has the focus, so selecting one in a browser needs no script.
import markup
import ./history { History }
import ./layout { Layout, lanes_top, margin, row_height }
import ./precedence { Frontier, no_event }
import ./wording { Line }

pub table Shade | color: Literal | meaning: Str {
  certain       | "#cfe2fa"      | "must have come before it"
  possible      | "#fdeec6"      | "may have influenced it"
}

const half_row = row_height / 2

// Half the width of the shade's flat end on each lane.
const shoulder = 30

// `right` is where the rows' text ends.
pub fn draw(history: History, layout: Layout, lines: [Line], right: Int, selected: Size?) -> Html {
  var bands = List<Text>.filled(history.logs.machines.size, ""), rows = List<Html>()
  for event in history.display.events {
    top = layout.points[event].y - half_row
    bands[history.logs.events[event].machine].add(
      "M{layout.table_x()} {top}H{right}v{row_height}H{layout.table_x()}Z"
    )

    rows.push("""
      <rect class="row" x="{margin}" y="{top}" width="{right - margin}" height="{row_height}" fill="none" tabindex="0"><title>{tooltip(history, lines, event)}</title></rect>
      <g class="shade" display="none">{shade(history, layout, right, event)}</g>

      """)
  }

  paths = List.filled_by(bands.size, machine => band_path(machine, bands[machine]))
  initial: Html = if selected is some(event) { shade(history, layout, right, event) } else { "" }
  """
    <defs>{paths}</defs>
    <g class="rows"><g class="initial">{initial}</g>
    {rows}</g>

    """
}

fn tooltip(history: History, lines: [Line], event: Size) -> Text {
  line = lines[event]
  parts = [line.label, history.logs.events[event].entry.stamp.text, line.deed, line.remark]
  parts.filter(part => not part.is_empty()).join("\n")
}

// A band behind the text of each of a machine's events. All the shades share it.
fn band_path(machine: Int, outline: Str) -> Html { "<path id='bands-{machine}' d='{outline}'/>" }

fn shade(history: History, layout: Layout, right: Int, event: Size) -> Html {
  influence = history.causes.influence
  var markup: Html = ""
  if influence.possible[event] != influence.certain[event] {
    markup.add(region(layout, right, influence.possible[event], :possible))
  }

  markup.add(region(layout, right, influence.certain[event], :certain))

  at = layout.points[event]
  markup.add("""
    <rect class="selected" x="{layout.table_x()}" y="{at.y - half_row}" width="{right - layout.table_x()}" height="{row_height}"/><circle class="selected" cx="{at.x}" cy="{at.y}" r="12"/>
    """)

  markup
}

// Covers each lane from its top down to the frontier, and its machine's bands as far. A nested svg
// clips the bands, so that a shade's size doesn't grow with the number of events in it.
fn region(layout: Layout, right: Int, frontier: Frontier, shade: Shade) -> Html {
  var corners = "{layout.lane_x(0) - shoulder},{lanes_top}", bands = List<Html>()
  for machine, latest in frontier {
    x = layout.lane_x(machine)
    y = if latest == no_event { lanes_top } else { layout.points[latest].y + half_row }
    corners.add(" {x - shoulder},{y} {x + shoulder},{y}")
    if latest != no_event {
      bands.push("<svg width='{right}' height='{y}'><use href='#bands-{machine}'/></svg>")
    }
  }

  corners.add(" {layout.lane_x(frontier.size - 1) + shoulder},{lanes_top}")
  "<g class='{shade.name}' fill='{shade.color}'><polygon points='{corners}'/>{bands}</g>"
}
