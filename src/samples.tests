// Snow for the tests to share.
import ./snow { Grain, Layer, Snowpack }

// Builds a column from the ground up. Each layer is its grain, its depth and the tap that breaks
// it, and is dated by its position.
pub fn column_of(layers: [(Grain, Int, Int)]) -> Snowpack {
  var column = Snowpack {}
  for day, (grain, depth, tap) in layers {
    bond = (tap - 1) * snow.bond_per_tap
    column.layers.push(Layer { grain, depth, bond, first_day: day, last_day: day })
  }

  column
}
