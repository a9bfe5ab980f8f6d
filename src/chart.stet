// Shows a payment's history as an SVG.
import markup
import ./diagram
import ./history { History }
import ./layout { Layout, margin }

const style: Html = embed "style.html"

pub fn svg(history: History) -> Text {
  layout = Layout.of(history)
  (width, height) = (layout.table_x(), layout.lanes_bottom() + margin)
  title = "Payment {history.logs.payment}"
  picture: Html = """
    <svg xmlns="http://www.w3.org/2000/svg" width="{width}" height="{height}" viewBox="0 0 {width} {height}">
    <title>{title}</title>
    {style}<rect width="{width}" height="{height}" fill="#fff"/>
    <text class="heading" x="{margin}" y="42">{title}</text>
    {diagram.draw(history, layout)}</svg>

    """

  picture.xml()
}
