// Reads a picture back for the tests, with none of the code that wrote it.
import vectors { Vec2, vec2 }
import ./input/roster { Roster }
import ./shapes { Circle }

pub fn between(text: Str, start: Str, end: Str) -> Text {
  (_, some(rest)) = text.cut_text(start) else panic("the start is there")
  rest.cut_text(end).0
}

// Each element with this tag, up to the next one.
pub fn elements(text: Str, tag_name: Str) -> List<Text> {
  text.split_text("<{tag_name} ").map(part => Text(" {part}"))[1..]
}

pub fn of_class(text: Str, tag_name: Str, class: Str) -> List<Text> {
  elements(text, tag_name).filter(item => item.starts_with(" class='{class}"))
}

pub fn attribute(element: Str, name: Str) -> Text { between(element, " {name}='", "'") }

pub fn content(element: Str) -> Text { between(element, ">", "<") }

pub fn position(element: Str, x: Str, y: Str) -> Vec2<F64> {
  [across, down] =
    [x, y].filter_map(name => attribute(element, name).to_float()) else panic("they're numbers")
  vec2(across, down)
}

// A drawn circle, with half of a ring's stroke.
pub fn extent(circle: Str) -> Circle {
  radius = attribute(circle, "r").to_float() else panic("it's a number")
  stroke = if circle.starts_with(" class='ring'") { 1.0 } else { 0.0 }
  Circle { center: position(circle, "cx", "cy"), radius: radius + stroke }
}

pub fn texts_in(part: Str) -> List<Text> { elements(part, "text").map(text => content(text)) }

pub fn page_size(svg: Str) -> Vec2<F64> {
  [width, height] = ["width", "height"].filter_map(
    name => between(svg, " {name}=\"", "\"").to_float()
  ) else panic("it has a size")
  vec2(width, height)
}

pub fn mesh_part(svg: Str) -> Text { between(svg, "<g class='mesh'", "</g>") }

// The tooltips of the mesh's links of one class.
pub fn link_tooltips(svg: Str, class: Str) -> List<Text> {
  of_class(mesh_part(svg), "line", class).map(link => between(link, "<title>", "<"))
}

// The numbers on the mesh's dots, in the order of the strategies that have one.
pub fn dot_numbers(svg: Str) -> List<Text> {
  of_class(mesh_part(svg), "text", "number").map(text => content(text))
}

// The legend comes before the first line of the key.
pub fn legend_texts(svg: Str) -> List<Text> { texts_in(between(svg, "<circle", "<line")) }

// The color that the legend gives to a strategy's style.
pub fn legend_color(picture: Str, roster: Roster, strategy: Size) -> Text {
  style = roster.strategies[strategy].style
  caption = ">{roster.styles[style]} ({roster.strategies.count(entry => entry.style == style)})<"
  dot = elements(picture, "circle").first_where(item => item.contains(caption))
    else panic("it's in the legend")
  attribute(dot, "fill")
}

// The markup of each row of the list "lone", "mixed" or "omitted".
pub fn list_rows(svg: Str, id: Str) -> List<Text> {
  between(svg, "<g class='{id}-list'>", "\n</g>").trim().lines().map(row => Text(row))
}

// What each row of a list says.
pub fn list_texts(svg: Str, id: Str) -> List<Text> {
  list_rows(svg, id).map(row => texts_in(row).join(" "))
}

// The markup of each idea's card. Its first line is the frame.
pub fn card_parts(svg: Str) -> List<Text> {
  svg.split_text("<g class='idea'>").list()[1..].map(rest => Text(rest.cut_text("\n</g>").0))
}

// What each line of each card says.
pub fn card_texts(svg: Str) -> List<List<Text>> {
  card_parts(svg).map(part => part.lines()[1..].map(row => texts_in(row).join(" ")))
}
