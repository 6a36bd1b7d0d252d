// The snow on one slope: a stack of layers, which each day's weather adds to and changes.
//
// A layer's bond says how well it holds the snow above it, in tenths of a tap of the column test.
// New weight weakens every bond under it, and quiet days heal them. Powder heals in a few days, but
// sugar heals slowly and never fully, so each storm can wake it again.
import ./calendar { Day }
import ./weather { SlopeWeather }

pub const bond_per_tap = 10
const full_bond = 160

// `fresh` is a new layer's bond, `healing` is what it gains in a day, and `strain` is how hard
// each cm of new snow works on it. A strain of 1,000 halves a bond.
pub table Grain | title: Str  | fresh: Int | healing: Int | strain: Int {
  powder        | "powder"    | 70         | 28           | 55
  settled       | "settled"   | full_bond  | 20           | 8
  wind_slab     | "wind slab" | 120        | 15           | 12
  crust         | "crust"     | 75         | 15           | 45
  sugar         | "sugar"     | 100        | 11           | 55
}

pub type Depth = Size where it >= 1

// `first_day` and `last_day` are the first and last whose weather added to it. Its depth is in cm.
pub data Layer { grain: Grain, depth: Depth, bond: Size, first_day: Day, last_day: Day }

// The layers are in order from the ground up.
pub data Snowpack { layers: List<Layer> = [] }

// A drift of this many cm packs into a slab.
const slab_drift = 4

// Powder sinks for this many days after it falls.
const settling_days = 4

// The snow adjusts to this many cm of new snow a day, with no strain.
const harmless_load = 7

// Snow that's this deep, in cm, passes on half of the strain of a new load.
const cushion = 100

// Each day from its first frost to its last leaves sugar weaker for good, up to a point.
fn Layer.best_bond(self) -> Int {
  if @grain is not :sugar { return full_bond }
  max(full_bond - 8 * @days(), 105)
}

pub fn Layer.days(self) -> Int { @last_day - @first_day + 1 }

// Whether two layers, which may be on different slopes, came from the same weather.
pub fn Layer.matches(self, other: Layer) -> Bool {
  @grain == other.grain and @first_day <= other.last_day and other.first_day <= @last_day
}

// A layer that has healed and aged becomes ordinary settled snow.
fn Layer.has_settled(self, today: Day) -> Bool {
  age = today - @last_day
  match @grain {
    :powder => age >= settling_days and @bond >= 120
    :settled => true
    :wind_slab => age >= 8 and @bond >= 120
    :crust => age >= 21 and @bond >= 120
    :sugar => age >= 14 and @bond >= 130
  }
}

fn Layer.age(edit self, today: Day, is_buried: Bool) {
  if is_buried { @bond = min(@bond + @grain.healing, @best_bond()) }
  if @grain is :powder and today - @last_day <= settling_days { @depth -= @depth / 8 }
  if @grain is :settled { @depth -= @depth / 40 }
  if @has_settled(today) { @grain = :settled }
}

pub fn Snowpack.depth(self) -> Int { @layers.sum(layer => layer.depth) }

// How many cm of snow lie on top of a layer.
pub fn Snowpack.depth_above(self, at: Size) -> Int {
  require at < @layers.size

  @layers[at + 1..].sum(layer => layer.depth)
}

// The day on which the snow that now covers a layer began to arrive.
pub fn Snowpack.buried_on(self, at: Size) -> Day? { @layers.get(at + 1)?.first_day }

// Sugar whose frosts span six days or more, which still breaks in a pit once it's buried.
spec fn is_lasting(layer: Layer) -> Bool {
  layer.grain is :sugar and layer.last_day - layer.first_day >= 5 and layer.bond < 120
}

spec fn count_lasting(layers: [Layer]) -> Int { layers.count(layer => is_lasting(layer)) }

fn could_make(got: SlopeWeather, grain: Grain) -> Bool {
  match grain {
    :powder => got.snow > 0 or got.drift > 0
    :wind_slab => got.drift > 0
    :crust => got.surface is :melts
    :sugar => got.surface is :frosts
    :settled => false
  }
}

// A layer that lies on the surface can grow again after a pause, so not every day between its dates
// had a part in it. Settled snow may have begun as any grain.
pub fn Layer.is_from(self, day: Day, got: SlopeWeather) -> Bool {
  if day < @first_day or day > @last_day { return false }
  if @grain is :settled { return Grain.all.any(grain => could_make(got, grain)) }
  could_make(got, @grain)
}

// No layer is dated after `today`, and those dated today are of a kind that its weather makes.
spec fn is_made_by(layers: [Layer], today: Day, got: SlopeWeather) -> Bool {
  every layer in layers {
    layer.last_day < today or (layer.last_day == today and could_make(got, layer.grain))
  }
}

pub spec fn is_older_than(layers: [Layer], today: Int) -> Bool {
  every layer in layers { layer.last_day < today }
}

// Applies the 24 hours that end at dawn on `today`.
pub fn Snowpack.weather(edit self, today: Day, got: SlopeWeather) {
  claim if is_older_than(old @layers, today) { is_made_by(@layers, today, got) }

  // Frost, a melt, and snow that the wind leaves alone each put their layer on top.
  claim if got.surface is not :unchanged or (got.snow > 0 and got.drift == 0) {
    @layers.last() is some(top)
      and top.last_day == today
      and top.grain == match got.surface {
        :frosts => Grain.sugar
        :melts => Grain.crust
        :unchanged => Grain.powder
      }
  }

  // No weather heals or removes the sugar of a long frost, so it waits until a slide takes it.
  claim if is_older_than(old @layers, today) {
    count_lasting(@layers) >= count_lasting(old @layers)
  }

  @age(today)
  @load(got.rain)
  @snow_and_blow(today, got.snow, got.drift)
  match got.surface {
    :unchanged => {}
    :melts => @coat(:crust, today)
    :frosts => @coat(:sugar, today)
  }
}

// Returns what `weather` would make of the snow, since a claim can't call a method that edits.
pub fn Snowpack.weathered(self, today: Day, got: SlopeWeather) -> Snowpack? {
  var pack = copy self
  pack.weather(today, got)
  pack
}

// Neighbors that have both settled become one layer, which keeps a pit short enough to read.
fn Snowpack.age(edit self, today: Day) {
  claim if is_older_than(old @layers, today) { is_older_than(@layers, today) }
  claim count_lasting(@layers) >= count_lasting(old @layers)

  var aged = List<Layer>()
  for at, before in @layers {
    var layer = before
    layer.age(today, is_buried: at + 1 < @layers.size)
    if aged.last() is some(below) and below.grain is :settled and layer.grain is :settled {
      layer = Layer { ..layer, depth: below.depth + layer.depth, first_day: below.first_day }
      _ = aged.pop()
    }

    aged.push(layer)
  }

  @layers = aged
}

// Weakens every bond under this many cm of new snow.
fn Snowpack.load(edit self, weight: Size) {
  claim @layers.size == (old @layers).size
  claim every at, before in old @layers {
    @layers[at] == Layer { ..before, bond: @layers[at].bond } and @layers[at].bond <= before.bond
  }

  claim count_lasting(@layers) >= count_lasting(old @layers)

  excess = max(weight - harmless_load, 0)
  for at in 0..@layers.size {
    strain = excess * @layers[at].grain.strain * cushion / (cushion + @depth_above(at))
    @layers[at].bond = @layers[at].bond * 1000 / (1000 + strain)
  }
}

// The wind can only move snow that's falling or lying loose, and packs what it brings.
fn Snowpack.snow_and_blow(edit self, today: Day, snow: Size, drift: Int) {
  loose = if @layers.last() is some(top) and top.grain is :powder { top.depth } else { 0 }
  moved = min(drift.abs(), snow + loose)
  if drift < 0 and moved > snow {
    @scour(moved - snow)
  } else if drift < 0 {
    @lay(:powder, snow - moved, today)
  } else if moved >= slab_drift {
    @lay(:wind_slab, (snow + moved) * 3 / 4, today)
  } else {
    @lay(:powder, snow + moved, today)
  }
}

fn Snowpack.scour(edit self, depth: Size) {
  top = @layers.pop() else panic("only snow that's there is scoured")
  if top.depth > depth { @layers.push(Layer { ..top, depth: top.depth - depth }) }
}

fn Snowpack.lay(edit self, grain: Grain, depth: Size, today: Day) {
  if depth == 0 { return }
  @load(if grain is :wind_slab { depth * 3 / 2 } else { depth })
  @layers.push(Layer { grain, depth, bond: grain.fresh, first_day: today, last_day: today })
}

// Sun, rain and frost each leave a thin layer, which thickens for as long as their weather lasts.
fn Snowpack.coat(edit self, grain: Grain, today: Day) {
  if edit @layers.last() is some(top) and top.grain == grain {
    top.depth += 1
    top.last_day = today
  } else {
    @layers.push(Layer { grain, depth: 1, bond: grain.fresh, first_day: today, last_day: today })
  }
}
