// Snow, and a few small helpers, for the tests to share.
import extra/tui { Run }
import ./mountain { Slope }
import ./pit
import ./season { Season }
import ./snow { Grain, Layer, Snowpack }

// Builds a column from the ground up. Each layer is its grain, its depth and the tap that breaks
// it, and is dated by its position.
pub fn column_of(layers: [(Grain, Int, Int)]) -> Snowpack {
  var column = Snowpack {}
  for day, (grain, depth, tap) in layers {
    bond = (tap - 1) * snow.bond_per_tap
    column.layers.push(Layer { grain, depth, bond, first_day: day, last_day: day })
  }

  column
}

pub fn dig_and_tap(edit now: Season, slope: Slope, taps: Int = pit.max_taps) {
  expect now.dig(slope)
  for _ in 0..taps { now.tap(slope) }
}

pub fn close_every_run(edit now: Season) {
  for slope in Slope.all { now.set_open(slope, false) }
}

// What a line says, without its colors.
pub fn words(line: [Run]) -> Text { line.map(part => part.text).join("") }
