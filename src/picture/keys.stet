// The legend of styles, and the keys to the links, the dots and the cards.
part of picture

const key_color = "#596173"

fn legend_label(roster: Roster, style: Style) -> Text {
  "{roster.styles[style]} ({roster.strategies.count(entry => entry.style == style)})"
}

fn Page.add_legend(edit self, roster: Roster) {
  var x = margin
  @y += dot_row_height
  for style in 0..roster.styles.size {
    label = legend_label(roster, style)
    width = tag_width(label)
    if x > margin and x + width > @width - margin {
      x = margin
      @y += line_height
    }

    @parts.push(tag(style, label, x, @y))
    x += width + line_height
  }
}

fn Page.add_key(edit self) {
  var x = margin
  @y += link_row_height
  for emphasis in Emphasis.all {
    y = px(@y - baseline_drop)
    @parts.push(
      "<line class='{emphasis.name}' x1='{px(x)}' y1='{y}' x2='{px(x + sample_link_length)}' y2='{y}'/>"
    )
    @parts.push("<text x='{px(x + link_caption_indent)}' y='{px(@y)}'>{emphasis.caption}</text>\n")
    x += link_caption_indent + text_width(emphasis.caption) + line_height
  }

  @add_line(
    "note",
    "A triangle is shaded if all three of its links are strong. A link can be strong even if it's long.",
  )
}

fn Page.add_dot_key(edit self) {
  var x = margin
  @y += dot_row_height
  for (dot, caption) in [
    (Dot.member(1), "Member of the idea with that number"),
    (Dot.lead(1), "Lead of that idea"),
    (Dot.plain, "One strategy alone"),
  ] {
    x += dot.outer_radius()
    (center, middle) = (px(x), px(@y - baseline_drop))
    sample: Html = "<circle cx='{center}' cy='{middle}' r='{dot.radius()}' fill='{key_color}'/>"
    number = number_on(dot, x, @y - baseline_drop, key_color)
    x += dot.outer_radius() + sample_dot_gap
    @parts.push(
      "<g class='key'>{ring(dot, center, middle)}{sample}{number}<text x='{px(x)}' y='{px(@y)}'>{caption}</text></g>\n"
    )
    x += text_width(caption) + line_height
  }

  @y += sample_dot_gap
}

// What the marks on the cards mean.
fn card_key(report: Report) -> List<Text> {
  var notes: List<Text> = [
    "An idea is a lead and the strategies that are strongly like it, and no more like another lead.",
    "An idea's style is claimed by more than half of its members. A member is odd unless it claims that style.",
  ]
  if report.ratings is some(ratings) {
    notes.push("An idea's best is its member with the highest {ratings.heading}.")
  }

  notes
}
