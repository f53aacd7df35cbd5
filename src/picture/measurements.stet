// The picture's sizes and gaps, in pixels, and the stylesheet that they suit. The room that a dot
// takes is in dots.stet, and that of a name in labels.stet, since the layout needs those too.
part of picture

// The page.
const margin = 40.0
const min_width = 900.0
const line_height = 22.0
const heading_gap = 6.0    // below the title or a heading
const baseline_drop = 5.0  // from the middle of a line of text

// A tag is a plain dot with text beside it.
const tag_indent = 2.0 * plain_radius + 4.0

// A dot's marks.
const number_drop = 4.3  // from the middle of the dot to its number's baseline
const ring_stroke = 2.0  // as in the stylesheet

// The legend and the keys.
const dot_row_height = 1.5 * line_height
const link_row_height = line_height + 4.0
const sample_link_length = 28.0
const link_caption_indent = sample_link_length + 8.0
const sample_dot_gap = 6.0  // to its caption, and to the line below

// A row of a card or of a list.
const score_gap = 10.0
const name_gap = 6.0
const mark_width = 38.0

// The cards.
const card_gap = 14.0
const card_padding = 12.0
const card_top_padding = 2.0  // The first line's own height makes up the rest.
const card_corner_radius = 6.0
const members_gap = 4.0   // above a card's first member
const bold_stretch = 1.1  // how much wider bold text is

const stylesheet: Html = """
  <style>
    text \{ font-family: Helvetica, Arial, sans-serif; font-size: 14px; fill: #1f2430 }
    .title \{ font-size: 28px; font-weight: bold }
    .heading \{ font-size: 19px; font-weight: bold }
    .note, .score \{ fill: #596173 }
    .score.mixed \{ fill: #b3125f; font-weight: bold }
    .idea rect \{ fill: #f5f6f9 }
    .idea-title, .lead, .odd, .best \{ font-weight: bold }
    .odd \{ fill: #b3125f }
    .best \{ fill: #14703c }
    line.weak \{ stroke: #c9ced7; stroke-width: 0.8 }
    line.strong \{ stroke: #667085; stroke-width: 1.3 }
    line.mixed \{ stroke: #c4186b; stroke-width: 1.7 }
    polygon.strong \{ fill: #e9edf3 }
    polygon.mixed \{ fill: #fce6f0 }
    .name \{ stroke: #fff; stroke-width: 3; stroke-linejoin: round; paint-order: stroke }
    circle \{ stroke: #fff; stroke-width: 1.5 }
    circle.ring \{ fill: #fff; stroke: #1f2430; stroke-width: 2 }
    .number \{ font-size: 12px; font-weight: bold; text-anchor: middle; pointer-events: none }
    .number.black \{ fill: #000 }
    .number.white \{ fill: #fff }
  </style>
  """
