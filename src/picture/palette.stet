// The color of each style, and the color of a number that's written on it.
import colors
import ../input/roster { Style }

const palette: List<Text> = [
  "#1f6fc4", "#e8820c", "#1e9e55", "#d62f3a", "#8a52c7",
  "#14b3c4", "#8c5a3c", "#ec74bd", "#a9ad1c", "#30343f",
  "#8fbcf0", "#f5c518", "#86d98f", "#f79a8c", "#c4a8ec",
  "#0b5f66", "#cfa982", "#7d1140", "#4c6b12", "#8d94a1",
]

// After the palette, hues step round by the golden angle, which keeps neighbors far apart.
pub fn color(style: Style) -> Text {
  palette.get(style)
    else "hsl({(F64(style) * 137.508 % 360.0).to_fixed(3)}, 70%, {32 + style % 3 * 18}%)"
}

// Black or white, whichever has more contrast. They have the same at a luminance of 0.179. A
// browser would ignore a fill that can't be parsed, and draw the dot black.
pub fn ink_on(fill: Str) -> Str {
  shade = colors.parse(fill) else return "white"
  luminance =
    0.2126 * light(shade.red()) + 0.7152 * light(shade.green()) + 0.0722 * light(shade.blue())
  if luminance < 0.179 { "white" } else { "black" }
}

fn light(channel: u8) -> F64 { colors.srgb_to_linear(F64(channel) / 255.0) }
