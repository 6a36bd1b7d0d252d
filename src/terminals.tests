// What a frame looks like on real terminals, for the tests to share.
import colors { ColorSupport }
import extra/tui { Color, Frame }

// Some terminals draw bold text in the bright form of its color. `least_contrast` is WCAG's ratio
// for text, except that Linux's console has no bright backgrounds, and gets only 4 on its yellow.
pub table Model | palette: ColorSupport | brightens_bold: Bool | least_contrast: F64 {
  xterm         | :ansi16               | true                 | 4.5
  xterm_thick   | :ansi16               | false                | 4.5
  linux         | :ansi16               | true                 | 4.0
  xterm_256     | :ansi256              | false                | 4.5
  true_color    | :true_color           | false                | 4.5
}

type Rgb = (Int, Int, Int)

const xterm_colors = [
  0x000000, 0xcd0000, 0x00cd00, 0xcdcd00, 0x0000ee, 0xcd00cd, 0x00cdcd, 0xe5e5e5,
  0x7f7f7f, 0xff0000, 0x00ff00, 0xffff00, 0x5c5cff, 0xff00ff, 0x00ffff, 0xffffff,
]

const linux_colors = [
  0x000000, 0xaa0000, 0x00aa00, 0xaa5500, 0x0000aa, 0xaa00aa, 0x00aaaa, 0xaaaaaa,
  0x555555, 0xff5555, 0x55ff55, 0xffff55, 0x5555ff, 0xff55ff, 0x55ffff, 0xffffff,
]

const named: List<Color> = [:black, :red, :green, :yellow, :blue, :magenta, :cyan, :white]
const cube = [0, 95, 135, 175, 215, 255]

fn Model.numbered(self, number: Int) -> Rgb {
  if number < 16 {
    hex = if self is :linux { linux_colors[number] } else { xterm_colors[number] }
    return (hex / 65_536, hex / 256 % 256, hex % 256)
  }

  at = number - 16
  if at < 216 { return (cube[at / 36], cube[at / 6 % 6], cube[at % 6]) }
  level = 8 + 10 * (at - 216)
  (level, level, level)
}

fn number_of(color: Color) -> Int {
  if color is :numbered(number) { return Int(number) }
  named.find(color) else panic("the terminal's usual color could be anything")
}

fn Model.ink(self, style: tui.Style) -> Rgb {
  if style.color is :rgb(red, green, blue) { return (Int(red), Int(green), Int(blue)) }
  number = number_of(style.color)
  @numbered(if number < 8 and style.bold and @brightens_bold { number + 8 } else { number })
}

fn Model.ground(self, style: tui.Style) -> Rgb {
  if style.background is :rgb(red, green, blue) { return (Int(red), Int(green), Int(blue)) }
  number = number_of(style.background)
  @numbered(if self is :linux { number % 8 } else { number })
}

fn light(level: Int) -> F64 { colors.srgb_to_linear(F64(level) / 255.0) }

fn luminance(rgb: Rgb) -> F64 {
  0.2126 * light(rgb.0) + 0.7152 * light(rgb.1) + 0.0722 * light(rgb.2)
}

fn contrast(one: Rgb, other: Rgb) -> F64 {
  ratio = (luminance(one) + 0.05) / (luminance(other) + 0.05)
  max(ratio, 1.0 / ratio)
}

// A closed run's red and an open one's green are both well past these, and dawn's pink isn't.
fn is_red_or_green(rgb: Rgb) -> Bool {
  (red, green, blue) = rgb
  red - max(green, blue) > 60 or green - max(red, blue) > 30
}

// A closed run's crosses count too.
fn has_words(text: Str) -> Bool {
  text.contains("×") or text.bytes.any(byte => byte.is_letter() or byte.is_digit())
}

// Sends the frame to a terminal emulator. Returns the words that are hard to read there, and the
// snow that has a run's color.
pub fn Model.faults(self, frame: Frame) -> List<Text> {
  var display = tui.Display.new(tui.Modes { palette: @palette })
  var pane = tui.Pane.new(frame.columns, frame.rows, 0), found = List<Text>()
  _ = pane.push(display.draw(frame).bytes)
  for row in pane.frame(0).runs() {
    for run in row {
      ground = @ground(run.style)
      if has_words(run.text) and contrast(@ink(run.style), ground) < @least_contrast {
        found.push_unique("{run.text.trim()}: {@ink(run.style)} on {ground}")
      }

      is_snow = run.text.char_list().all(char => char is ' ' | '▲' | '▒' | '░')
      if is_snow and is_red_or_green(ground) { found.push_unique("snow: {ground}") }
    }
  }

  found
}
