// The page that the picture is written on, and the pieces that all its sections use.
part of picture

// The picture so far. It's filled in from the top, and `y` is where the next part goes.
type Page { width: F64, y: F64, parts: List<Html> }

fn Page.add_line(edit self, class: Str, text: Str) {
  @y += line_height
  @parts.push("<text class='{class}' x='{margin}' y='{px(@y)}'>{text}</text>\n")
}

fn Page.add_heading(edit self, heading: Str, count: Size) {
  @y += margin
  @add_line("heading", "{heading} ({count})")
  @y += heading_gap
  if count == 0 { @add_line("note", "None.") }
}

// Puts `count` rows down each of as many columns as fit across the page.
inline fn Page.add_columns(
  edit self,
  id: Str,
  count: Size,
  width: F64,
  row_at: fn(Size, F64, F64) -> Html,
) {
  across = ((@width - 2.0 * margin) / width).to_int_clamped(low: 1)
  down = count.ceil_div(across)
  var rows = List<Html>()
  for at in 0..count {
    rows.push(row_at(at, margin + F64(at / down) * width, @y + F64(at % down + 1) * line_height))
  }

  @parts.push("<g class='{id}-list'>\n{rows}</g>\n")
  @y += F64(down) * line_height
}

fn Page.document(self) -> Text {
  (width, height) = (@width.ceil(), (@y + margin).ceil())
  document: Html = """
    <svg xmlns="http://www.w3.org/2000/svg" width="{width}" height="{height}" viewBox="0 0 {width} {height}">
    {stylesheet}
    <rect width="100%" height="100%" fill="#fff"/>
    {@parts}</svg>

    """
  document.xml()
}

// A dot of the style's color, and then text whose baseline is at y.
fn tag(style: Style, text: Str, x: F64, y: F64) -> Html {
  dot: Html = "<circle cx='{px(x + plain_radius)}' cy='{px(y - baseline_drop)}' r='{plain_radius}' fill='{color(style)}'/>"
  "{dot}<text x='{px(x + tag_indent)}' y='{px(y)}'>{text}</text>"
}

fn tag_width(text: Str) -> F64 { tag_indent + text_width(text) }

fn px(pixels: F64) -> Text { pixels.to_fixed(1) }
