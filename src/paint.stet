// The colors and drawing helpers that every part of the screen shares.
import extra/tui { Color, Frame, Run, Style }

// `sixteen_colors` recognizes `night`, `red` and `wind_slab` in a finished frame by their values,
// and restyles them. So any other color with one of those values would be restyled too.
pub const night: Color = :rgb(16, 20, 34)
pub const panel: Color = :rgb(30, 37, 61)
pub const white: Color = :rgb(232, 236, 244)
pub const gray: Color = :rgb(146, 156, 180)
pub const gold: Color = :rgb(255, 214, 102)
pub const green: Color = :rgb(110, 220, 140)
pub const red: Color = :rgb(255, 104, 96)

pub const wind_slab: Color = :rgb(104, 176, 255)
pub const crust: Color = :rgb(255, 176, 72)
pub const sugar: Color = :rgb(240, 130, 220)

pub fn ink(color: Color, background: Color = night) -> Style { Style { color, background } }

pub fn bold(color: Color, background: Color = night) -> Style {
  Style { color, background, bold: true }
}

pub fn run(text: Str, color: Color = white, background: Color = night) -> Run {
  Run { text, style: ink(color, background) }
}

pub fn strong(text: Str, color: Color = white, background: Color = night) -> Run {
  Run { text, style: bold(color, background) }
}

pub fn fill_row(edit frame: Frame, row: Int, background: Color) {
  frame.put(0, row, " ".repeat(frame.columns), Style { background })
}

// Returns a dark frame. In a very small terminal, there may be no room left for it.
pub fn blank(columns: Int, rows: Int) -> Frame {
  var frame = Frame.new((max(columns, 0), max(rows, 0)))
  for row in 0..frame.rows { fill_row(edit frame, row, night) }
  frame
}

pub fn dollars(amount: Int) -> Text { "${amount.with_commas()}" }

pub type Paragraph = List<Run>

pub fn bullet(paragraph: Paragraph) -> Paragraph { [run("• ", gold)] + paragraph }

// How many rows `write` takes for these paragraphs.
pub fn height(paragraphs: [Paragraph], width: Int) -> Int {
  paragraphs.sum(paragraph => max(tui.wrap(paragraph, max(width, 1)).size, 1))
}

// Wraps paragraphs to `width`, and writes them one under another.
pub fn write(edit frame: Frame, column: Int, top: Int, width: Int, paragraphs: [Paragraph]) {
  var row = top
  for paragraph in paragraphs {
    lines = tui.wrap(paragraph, max(width, 1))
    for at, line in lines { frame.put_row(column, row + at, line) }
    row += max(lines.size, 1)
  }
}
