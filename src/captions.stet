// Draws the chart's text: a line beside each event, the legend and the findings.
import markup
import unicode
import unicode/wrapping
import ./diagram { Stroke }
import ./findings
import ./history { History }
import ./layout { Layout, Point, lanes_top, margin, text_width, widest }
import ./schedule { Ordering }
import ./shading { Shade }
import ./timeline { Timeline }
import ./wording { Line }

// Markup, and the corner where it ends.
pub data Block { markup: Html, right: Int, bottom: Int }

// A longer remark is cut short here, and is whole in its row's tooltip.
const remark_columns = 80

const column_gap = 16
const line_height = 20

const clock_heading = "its own clock"
const time_heading = "time from T"

pub fn event_lines(lines: [Line], layout: Layout) -> Block {
  label_x = layout.table_x() + column_gap / 2
  clock_x = label_x + widest(lines.map(line => line.label) + ["log:line"]) + column_gap
  gap_x = clock_x + widest(lines.map(line => line.clock)) + column_gap
  var what_x = gap_x + widest(lines.map(line => line.gap)) + column_gap

  top = lanes_top - 9
  var markup: Html = """
    <text class="quiet" x="{label_x}" y="{top}">log:line</text>
    <text class="quiet" x="{clock_x}" y="{top}">{clock_heading}</text>

    """

  // The clock's heading may reach past the gaps.
  time_x = max(what_x, clock_x + text_width(clock_heading) + column_gap)
  times = lines.filter_map(line => line.time)
  if not times.is_empty() {
    markup.add("<text class=\"quiet\" x=\"{time_x}\" y=\"{top}\">{time_heading}</text>\n")
    what_x = time_x + max(widest(times), text_width(time_heading)) + column_gap
  }

  var right = what_x + text_width(clock_heading)
  for event, line in lines {
    at = layout.points[event]
    y = at.y + 4
    parts = phrases(line)
    spans = parts.map(((class, text)) => span(class, text))
    right = max(right, what_x + parts.sum(((_, text)) => text_width("{text} ")))
    time: Html = if line.time is some(text) {
      "<text x=\"{time_x}\" y=\"{y}\">{text}</text>\n"
    } else {
      ""
    }

    markup.add("""
      <path class="rule" d="M{at.x} {at.y} H{layout.table_x()}"/>
      <text x="{label_x}" y="{y}">{line.label}</text>
      <text class="quiet" x="{clock_x}" y="{y}">{line.clock}</text>
      <text class="quiet" x="{gap_x}" y="{y}">{line.gap}</text>
      {time}<text x="{what_x}" y="{y}">{spans}</text>

      """)
  }

  Block { markup, right, bottom: layout.lanes_bottom() }
}

// What happened, in pieces that each have a class.
fn phrases(line: Line) -> List<(Text, Text)> {
  var parts = List<(Text, Text)>()
  if not line.deed.is_empty() { parts.push(("deed", line.deed)) }
  if line.verdict is some(verdict) { parts.push((verdict.tone.name, "[{verdict.text}]")) }
  if not line.transit.is_empty() { parts.push(("transit", line.transit)) }
  if not line.remark.is_empty() {
    parts.push(("remark", unicode.truncate(line.remark, remark_columns)))
  }

  parts
}

fn span(class: Str, text: Str) -> Html { "<tspan class='{class}'>{text}</tspan> " }

table meaning(stroke: Stroke) -> Str {
  :sure      => "delivered"
  :ambiguous => "one possible pairing"
  :lost      => "lost"
  :unknown   => "other end unknown"
}

fn note_on(ordering: Ordering) -> Str {
  match ordering {
    :by_cause => "Ordered by cause, not by clock. Only a chain of lines and arrows puts one event before another."
    :by_time => "Sorted by time from T."
  }
}

pub fn legend(ordering: Ordering) -> Block {
  var markup: Html = "<text class='quiet' x='{margin}' y='64'>{note_on(ordering)}</text>\n"

  var x = margin
  for stroke in Stroke.all {
    markup.add(diagram.arrow(Point { x, y: 84 }, Point { x: x + 36, y: 90 }, stroke, setback: 0))
    markup.add("<text x='{x + 46}' y='92'>{meaning(stroke)}</text>\n")
    x += 46 + text_width(meaning(stroke)) + 22
  }

  prompt = "Select an event to shade what"
  markup.add("<text class='quiet' x='{margin}' y='118'>{prompt}</text>\n")
  x = margin + text_width(prompt) + 6
  for shade in Shade.all {
    width = text_width(shade.meaning) + 16
    markup.add("""
      <rect x="{x}" y="104" width="{width}" height="20" rx="3" fill="{shade.color}"/>
      <text x="{x + 8}" y="118">{shade.meaning}</text>

      """)
    x += width + 8
  }

  // The keys need the longer note's width, whichever is shown.
  Block { markup, right: margin + text_width(note_on(:by_cause)), bottom: 124 }
}

pub fn summary(history: History, timeline: Timeline?, top: Int, right: Int) -> Block {
  var markup: Html = "", y = top
  for finding in findings.of(history, timeline) {
    markup.add("<text class='{finding.tone.name}' x='{margin}' y='{y + line_height}'>•</text>\n")
    width = F64(right - margin - column_gap)
    for text in wrapping.at_spaces(finding.text, width, part => F64(text_width(part))) {
      y += line_height
      markup.add("<text x='{margin + column_gap}' y='{y}'>{text}</text>\n")
    }
  }

  Block { markup, right, bottom: y }
}
