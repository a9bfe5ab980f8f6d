// Shows a payment's history as an SVG.
import markup
import ./captions
import ./diagram
import ./history { History }
import ./layout { Layout, margin, text_width }
import ./shading
import ./timeline { Timeline }
import ./wording

const style: Html = embed "style.html"

pub fn svg(history: History, selected: Size?, timeline: Timeline? = none) -> Text {
  layout = Layout.of(history)
  title = "Payment {history.logs.payment}"
  lines = List.filled_by(layout.points.size, event => wording.line(history, event, timeline))
  legend = captions.legend(history.display.ordering)
  table = captions.event_lines(lines, layout)

  // The heading's font is less than twice as wide as the rest.
  right = max(max(legend.right, table.right), margin + 2 * text_width(title))
  summary = captions.summary(history, timeline, table.bottom + 12, right)
  (width, height) = (right + margin, summary.bottom + margin)
  picture: Html = """
    <svg xmlns="http://www.w3.org/2000/svg" width="{width}" height="{height}" viewBox="0 0 {width} {height}">
    <title>{title}</title>
    {style}<rect width="{width}" height="{height}" fill="#fff"/>
    <text class="heading" x="{margin}" y="42">{title}</text>
    {legend.markup}{shading.draw(history, layout, lines, right, selected)}<g class="over">
    {table.markup}{diagram.draw(history, layout)}</g>
    {summary.markup}</svg>

    """

  picture.xml()
}
