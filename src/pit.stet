// The column test: cut a column of snow in a pit, and tap it harder and harder until it breaks.
import ./calendar { Day }
import ./mountain { Slope }
import ./snow { Snowpack }

pub const max_taps = 12
pub type Taps = Int where 0 <= it <= max_taps

// The snow over a layer moves as one piece once it's this deep, in cm. Powder counts for half.
pub const slab_depth = 20

// Each kind of tap is given four times.
pub type Swing = wrist | elbow | shoulder

pub fn swing(tap: Int) -> Swing {
  if tap <= 4 { :wrist } else if tap <= 8 { :elbow } else { :shoulder }
}

// The column breaks on top of `layer` at this tap. It pops if there's a slab to come away, and
// otherwise only crumbles.
pub data Break { layer: Size, tap: Int, pops: Bool }

fn has_slab(column: Snowpack, layer: Size) -> Bool {
  require layer < column.layers.size

  above = column.layers[layer + 1..]
  above.sum(each => if each.grain is :powder { each.depth } else { each.depth * 2 })
    >= slab_depth * 2
}

// Returns none for a layer that outlasts the test, or has nothing on it to lose.
pub fn break_at(column: Snowpack, layer: Size) -> Break? {
  // Every buried layer breaks within 12 taps or not at all, by its bond alone.
  claim (result is not none) == (layer + 1 < column.layers.size and column.layers[layer].bond < 120)
  claim if result is some(found) {
    found.layer == layer and (found.tap - 1) * 10 <= column.layers[layer].bond < found.tap * 10
  }

  if layer >= column.layers.size - 1 { return none }
  tap = column.layers[layer].bond / snow.bond_per_tap + 1
  if tap > max_taps { return none }
  Break { layer, tap, pops: has_slab(column, layer) }
}

// Returns the first pop in this many taps. Of two at the same tap, it's the deeper one.
pub fn first_pop(column: Snowpack, taps: Int) -> Break? {
  claim if result is some(pop) {
    break_at(column, pop.layer) == pop and pop.pops and pop.tap <= taps
  }

  // No pop is missed, none comes sooner, and none at the same tap is deeper.
  claim every layer in 0..column.layers.size {
    if break_at(column, layer) is some(other) and other.pops and other.tap <= taps {
      result is some(pop) and (pop.tap < other.tap or (pop.tap == other.tap and pop.layer <= layer))
    }
  }

  var first: Break? = none
  for layer in 0..column.layers.size {
    if break_at(column, layer) is some(found) and found.pops and found.tap <= taps {
      if found.tap < (first?.tap else Int.max_value()) { first = found }
    }
  }

  first
}

// A pit is gone once a charge has brought its slope down. What it showed is still known.
pub data Pit { slope: Slope, day: Day, column: Snowpack, taps: Taps = 0, is_gone: Bool = false }

pub fn Pit.stands_on(self, slope: Slope) -> Bool { @slope == slope and not @is_gone }

pub fn Pit.is_finished(self) -> Bool { @taps == max_taps }

pub fn Pit.tap(edit self) {
  if not @is_finished() { @taps += 1 }
}

// Returns a layer's break, if the tapping has got that far.
pub fn Pit.seen(self, layer: Size) -> Break? {
  // No break is given away before its tap.
  claim if result is some(found) { found.tap <= @taps }

  found = try break_at(@column, layer)
  if found.tap <= @taps { found } else { none }
}

// Every break so far, from the ground up.
pub fn Pit.breaks(self) -> List<Break> {
  var found = List<Break>()
  for layer in 0..@column.layers.size {
    if @seen(layer) is some(each) { found.push(each) }
  }

  found
}

pub fn Pit.first_pop(self) -> Break? { first_pop(@column, @taps) }
