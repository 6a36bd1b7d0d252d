// A shaded relief of the mountain, seen from above. The summit is at (0, 0), and the map runs from
// -1 to 1 toward the east and toward the south.
import extra/tui { Color, Style }

pub data Point { x: F64, y: F64 }

// `bearing` is in degrees clockwise from north.
pub fn from_summit(bearing: F64, distance: F64) -> Point {
  Point { x: bearing.to_radians().sin() * distance, y: -bearing.to_radians().cos() * distance }
}

// Ridges spread out from the summit, with bowls between them.
fn elevation(at: Point) -> F64 {
  distance = (at.x * at.x + at.y * at.y).sqrt()
  angle = at.x.atan2(-at.y) + 0.12 * (distance * 7.0).sin()
  ridges = 0.1 * (angle * 4.0).sin().abs() + 0.025 * (angle * 13.0 + 1.0).sin()
  1.0 - distance + distance * ridges
}

data Tint { red: F64, green: F64, blue: F64 }

fn Tint.toward(self, other: Tint, share: F64) -> Tint {
  part = share.clamp(0.0, 1.0)
  Tint {
    red: @red + (other.red - @red) * part,
    green: @green + (other.green - @green) * part,
    blue: @blue + (other.blue - @blue) * part,
  }
}

fn channel(level: F64) -> u8 { u8(level.to_int_clamped(0, 255)) }

fn Tint.color(self) -> Color { :rgb(channel(@red), channel(@green), channel(@blue)) }

const shadow = Tint { red: 112.0, green: 130.0, blue: 186.0 }
const alpenglow = Tint { red: 255.0, green: 216.0, blue: 204.0 }
const noon = Tint { red: 250.0, green: 252.0, blue: 255.0 }
const valley = Tint { red: 18.0, green: 60.0, blue: 84.0 }
const pine = Tint { red: 16.0, green: 78.0, blue: 62.0 }

const treeline = 0.42

// `daytime` runs from 0 at dawn to 1 at dusk, as the sun swings from the east round to the west.
fn snow_tint(at: Point, daytime: F64) -> Tint {
  step = from_summit(110.0 + 140.0 * daytime, 0.03)
  fall = (elevation(at) - elevation(Point { x: at.x + step.x, y: at.y + step.y })) / 0.03
  sunlight = noon.toward(alpenglow, (daytime - 0.5).abs() * 3.0 - 0.5)
  shadow.toward(sunlight, 0.55 + 0.45 * fall).toward(valley, (treeline - elevation(at)) * 1.35)
}

// A number from 0 to 1 that looks random, but is always the same for a place.
fn scatter(at: Point) -> F64 {
  noise = (at.x * 127.1 + at.y * 311.7).sin() * 43758.5
  noise - noise.floor()
}

// Returns what a cell of the map shows, which is open snow or a tree.
pub fn cell(at: Point, daytime: F64) -> (Str, Style) {
  snow = snow_tint(at, daytime)
  is_tree = scatter(at) < min((treeline - elevation(at)) * 1.6, 0.36)
  (
    if is_tree { "▲" } else { " " },
    Style { color: snow.toward(pine, 0.8).color(), background: snow.color() },
  )
}
