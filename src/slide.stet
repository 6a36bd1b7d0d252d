// Avalanches. The day gives each slope a jolt, which is measured in taps of the column test, and
// the slope slides if its column would have popped by then.
import ./calendar { Day }
import ./mountain { Pitch, Slope }
import ./pit { Break, Pit }
import ./snow { Layer, Snowpack }

// No day is harder on a slope than the last tap from the elbow.
pub const worst_jolt = 8

// A charge gives every slope the same jolt, with no luck.
pub const charge_jolt = 6

// A charge's slide of this many cm buries its run in debris for the day.
pub const debris_depth = 60

// What nobody can know at dawn, such as where a skier will fall.
pub const worst_luck = 5
pub type Luck = Int where 0 <= it <= worst_luck

// A run is `closed` by the player, or `buried` by a charge's debris, however the player had set it.
pub type RunState = open | closed | buried

table pitch_jolt(pitch: Pitch) -> Int {
  :mellow => 0
  :steep  => 1
  :sheer  => 2
}

table traffic_jolt(run: RunState, is_busy: Bool) -> Int {
  :closed or :buried | _     => -1
  :open              | false => 0
  :open              | true  => 1
}

pub fn jolt(slope: Slope, run: RunState, is_busy: Bool, luck: Luck) -> Int {
  claim result <= worst_jolt

  // The handbook promises these: up to tap 5, 6 or 7 by the pitch, and one more on a busy day.
  claim result
    <= (match slope.pitch {
      :mellow => 5
      :steep => 6
      :sheer => 7
    }) + (if run is :open and is_busy { 1 } else { 0 })

  pitch_jolt(slope.pitch) + traffic_jolt(run, is_busy) + luck
}

// Snow that only crumbled early is too loose to slide, but warns about slopes that have more slab.
// That matters more than a pop which comes too late for any day to set it off.
pub fn is_loose(dug: Pit) -> Bool {
  is_safe = dug.taps >= worst_jolt and pit.first_pop(dug.column, worst_jolt) is none
  is_safe and dug.breaks().any(found => {
    found.tap <= worst_jolt and dug.column.depth_above(found.layer) >= pit.slab_depth
  })
}

// A slide's size goes by the depth of its slab, in cm.
pub table Severity | title: Str | least_depth: Int {
  small            | "small"    | 0
  large            | "large"    | 60
  huge             | "huge"     | 120
}

pub fn severity_of(depth: Int) -> Severity {
  if depth >= Severity.huge.least_depth { return :huge }
  if depth >= Severity.large.least_depth { :large } else { :small }
}

// What kind of slide it was.
pub type Cause =
  | day(RunState)                // The day's jolt set it off, on a run that was in this state.
  | charge(leaves_debris: Bool)  // It came down at dawn, before any run had opened.

// `column` is the slope's snow just before it slid.
pub type Slide {
  pub readonly slope: Slope,
  pub readonly day: Day,
  pub readonly cause: Cause,
  pub readonly column: Snowpack,
  pub readonly failure: Break,
}
  // The layer that failed is one that a pit in this column pops on, from the wrist or the elbow.
  claim pit.break_at(@column, @failure.layer) == @failure
  claim @failure.pops and @failure.tap <= worst_jolt
  // It's the first to pop, or the deeper of two.
  claim every layer in 0..@column.layers.size {
    if pit.break_at(@column, layer) is some(other) and other.pops {
      @failure.tap < other.tap or (@failure.tap == other.tap and @failure.layer <= layer)
    }
  }

// Returns the slide, if this is a day on which the slope has one.
pub fn release(
  slope: Slope,
  day: Day,
  column: Snowpack,
  run: RunState,
  is_busy: Bool,
  luck: Luck,
) -> Slide? {
  claim (result is none) == (pit.first_pop(column, jolt(slope, run, is_busy, luck)) is none)
  claim if result is some(slide) {
    slide.slope == slope
      and slide.day == day
      and slide.column == column
      and slide.cause == :day(run)
  }

  failure = try pit.first_pop(column, jolt(slope, run, is_busy, luck))
  Slide { slope, day, cause: :day(run), column, failure }
}

pub spec fn slab_depth(slid: Slide) -> Int {
  slid.column.layers[slid.failure.layer + 1..].sum(layer => layer.depth)
}

// A charge that has been fired, and the slide that it brought down, if any.
pub data Charge { slope: Slope, slid: Slide? }

pub fn Charge.has_left_debris(self) -> Bool { @slid is some(slid) and slid.cause is :charge(true) }

pub fn fire(slope: Slope, day: Day, column: Snowpack) -> Charge {
  claim result.slope == slope and result.slid?.failure == pit.first_pop(column, 6)
  claim if result.slid is some(slide) {
    slide.slope == slope
      and slide.day == day
      and slide.column == column
      and slide.cause is :charge(leaves_debris)
      and leaves_debris == (slab_depth(slide) >= 60)
  }

  failure = pit.first_pop(column, charge_jolt) else return Charge { slope, slid: none }
  leaves_debris = column.depth_above(failure.layer) >= debris_depth
  Charge { slope, slid: Slide { slope, day, cause: :charge(leaves_debris), column, failure } }
}

// Closing a run never causes a slide, and nor does burying it.
pub proof fn closing_is_safer(
  slope: Slope,
  day: Day,
  column: Snowpack,
  run: RunState,
  is_busy: Bool,
  luck: Luck,
) {
  claim if release(slope, day, column, run, is_busy, luck) is not none {
    release(slope, day, column, :open, is_busy, luck) is not none
  }
}

// A charge makes no new danger. Any pop in the snow that it left was there before, at the same tap.
pub proof fn firing_adds_no_pop(slid: Slide, layer: Size) {
  claim if pit.break_at(slid.snow_left(), layer) is some(after) and after.pops {
    if pit.break_at(slid.column, layer) returns before { before == after }
  }
}

pub fn Slide.was_open(self) -> Bool { @cause is :day(:open) }

pub fn Slide.is_from_charge(self) -> Bool { @cause is :charge(_) }

pub fn Slide.layer(self) -> Layer { @column.layers[@failure.layer] }

pub fn Slide.depth(self) -> Int { @column.depth_above(@failure.layer) }

pub fn Slide.severity(self) -> Severity { severity_of(@depth()) }

// The slide takes the failed layer with it, and everything above.
pub fn Slide.snow_left(self) -> Snowpack { Snowpack { layers: @column.layers[..@failure.layer] } }
