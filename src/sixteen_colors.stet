// Adapts a finished frame to a terminal with only 16 colors. A frame doesn't say what its colors
// stand for, so three of `paint`'s are recognized by their values.
import extra/tui { Color, Frame, Style }
import ./paint

// Such a terminal shows any tint as a full hue, so slate would be blue and sunlit snow red. A color
// whose channels are closer together than this is shown as a gray instead.
const least_hue = 80

fn without_tint(color: Color) -> Color {
  :rgb(red, green, blue) = color else return color
  (low, high) = (min(red, min(green, blue)), max(red, max(green, blue)))
  if high - low >= least_hue { return color }
  level = low + (high - low) / 2
  :rgb(level, level, level)
}

// Even its bright blue is dim beside black.
fn stand_in(color: Color) -> Color {
  if color == paint.wind_slab { :cyan } else { without_tint(color) }
}

fn restyled(style: Style) -> Style {
  // Its red can be too dark for black words.
  if style.background == paint.red { return paint.bold(paint.white, :red) }

  Style {
    ..style,
    color: stand_in(style.color),
    background: stand_in(style.background),
    bold: style.bold and style.color != paint.night,  // Bold black often comes out gray.
  }
}

pub fn adapt(edit frame: Frame) {
  for row, runs in frame.runs() {
    // `put_row` would leave out the blanks at the end.
    frame.put(0, row, "", Style {})
    for run in runs { frame.append(run.text, restyled(run.style)) }
  }
}
