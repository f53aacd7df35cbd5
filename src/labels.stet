// Finds a place for each strategy's name beside its dot.
import unicode
import vectors { vec2 }
import ./scores { Pair, are_within }
import ./shapes { Circle, Rectangle, Spot }

const label_height = 16.0
const max_letters = 40

// An SVG can't measure its text, so this errs on the wide side for a sans-serif font of 14 pixels.
pub fn text_width(text: Str) -> F64 {
  text.char_list().sum(c => match c {
    'i' | 'j' | 'l' | 'f' | 't' | 'r' | 'I' | ' ' | '.' | ',' | '-' | '(' | ')' => 4.8
    'm' | 'w' | 'M' | 'W' | '%' | 'æ' | 'œ' | 'Ŵ' => 13.5
    'ж' | 'м' | 'ф' | 'ш' | 'щ' | 'ъ' | 'ы' | 'ю' | 'ω' | 'ώ' => 11.7
    '@' | '…' | 'Æ' | 'Œ' => 14.4
    'Ѐ'..='Я' => 15.1
    'A'..='Z' | '&' | 'À'..='ž' | 'ά'..='ψ' => 10.9
    ' '..='~' | 'а'..='я' => 8.2

    // A mark takes no room, but a control character is drawn as a box. Whatever else there is gets
    // as much as an emoji.
    '\u{0}'..='\u{9f}' => 14.4
    else => if unicode.char_width(c) == 0 { 0.0 } else { 17.5 }
  })
}

// The name that each strategy goes by in the mesh. It's left whole if its short form could be taken
// for another strategy.
pub fn captions(names: [Text]) -> List<Text> {
  proved require names.all_distinct(name => name)
  claim never panics
  claim result.size == names.size and result.all_distinct(caption => caption)
  claim every at, caption in result { is_caption_for(caption, names[at]) }

  short = names.map(name => shortened(name))
  List.filled_by(names.size, at => if is_ambiguous(at, names, short) {
    names[at]
  } else {
    short[at]
  })
}

fn is_ambiguous(at: Size, names: [Text], short: [Text]) -> Bool {
  require at < names.size, short.size == names.size

  any other in 0..names.size {
    other != at and (short[at] == short[other] or short[at] == names[other])
  }
}

pub spec fn is_caption_for(caption: Str, name: Str) -> Bool {
  caption == name or caption == shortened(name)
}

// A long name loses its middle, since variants of one strategy tend to differ at the end.
fn shortened(name: Str) -> Text {
  letters = unicode.graphemes(name).list()
  if letters.size <= max_letters { return name }
  "{letters.first_items(max_letters / 2).join("")}…{letters.last_items(max_letters / 2 - 1).join("")}"
}

// A place for a label, and how much it would get in the way of the links.
data Choice { area: Rectangle, clutter: Int }

// Right, left, above, below, and then the diagonals.
const directions = [
  (1.0, 0.0),
  (-1.0, 0.0),
  (0.0, -1.0),
  (0.0, 1.0),
  (1.0, -1.0),
  (-1.0, -1.0),
  (1.0, 1.0),
  (-1.0, 1.0),
]

// A label has to be this much nearer to its own dot than to any other. That allows for a lead's
// ring, which a reader may not count as its dot, and for letters that don't fill the label's
// height.
const own_dot_margin = 10.0
const passes = 4

// Returns none if it finds no way to keep every label off the other labels and the dots, and
// nearest to its own dot.
pub fn arrange(spots: [Spot], radii: [F64], links: [Pair], widths: [F64]) -> List<Rectangle>? {
  proved require radii.size == spots.size, widths.size == spots.size, are_within(links, spots.size)
  claim never panics
  claim if result is some(areas) { areas.size == spots.size }

  dots = List.filled_by(spots.size, at => Circle { center: spots[at], radius: radii[at] })
  choices = List.filled_by(spots.size, at => choices_for(at, widths[at], dots, links))
  var labels = List<Rectangle>()
  for options in choices { labels.push((try options.first()).area) }

  for _ in 0..passes {
    for at, options in choices {
      labels[at] = (try options.min_by(option => collisions(option.area, at, labels))).area
    }

    if every at in 0..labels.size { collisions(labels[at], at, labels) == 0 } { return labels }
  }

  none
}

fn collisions(area: Rectangle, owner: Size, labels: [Rectangle]) -> Int {
  labels[..owner].count(label => label.overlaps(area))
    + labels[owner + 1..].count(label => label.overlaps(area))
}

// The places around a dot that cover no dot and couldn't be taken for another's, least cluttered
// first.
fn choices_for(owner: Size, width: F64, dots: [Circle], links: [Pair]) -> List<Choice> {
  proved require owner < dots.size, are_within(links, dots.size)
  claim never panics

  var choices = List<Choice>()
  for (x, y) in directions {
    area = beside(dots[owner], width, x, y)
    if dots.any(dot => area.overlaps(dot.square())) { continue }

    too_near = area.distance_to(dots[owner]) + own_dot_margin
    if any other in 0..dots.size { other != owner and area.distance_to(dots[other]) < too_near } {
      continue
    }

    covered = links.count(link => area.is_crossed_by(dots[link.low].center, dots[link.high].center))
    choices.push(Choice { area, clutter: covered })
  }

  choices.sorted_by(choice => choice.clutter)
}

pub fn to_the_right(dot: Circle, width: F64) -> Rectangle { beside(dot, width, 1.0, 0.0) }

fn beside(dot: Circle, width: F64, x: F64, y: F64) -> Rectangle {
  half = vec2(width, label_height).scale(0.5)
  gap = dot.radius + if x == 0.0 or y == 0.0 { 3.0 } else { 0.5 }
  Rectangle { center: dot.center + vec2(x * (half.x + gap), y * (half.y + gap)), half }
}
