// A season on patrol: each dawn's pits and decisions, and what the day makes of them. The player
// learns about the snow only from pits and slides, so the snow itself is private.
import ./calendar { Day }
import ./mountain { Slope, slope_count }
import ./pit { Pit }
import ./snow { Snowpack }
import ./weather { Weather }

pub const pits_per_morning = 3

pub type Season {
  pub readonly seed: Int,
  pub readonly day: Day,
  winter: List<Weather>,
  snow: [Snowpack; slope_count],
  pub readonly pits: List<Pit> = [],  // This morning's.
}
  // There's time for only three pits.
  claim @pits.size <= 3
  // A pit shows its slope's real snow.
  claim every dug in @pits { dug.column == @snow[Int(dug.slope)] }

// Starts at dawn on opening day, with the snow that the autumn left.
pub fn Season.new(seed: Int) -> Season {
  winter = weather.winter(seed)
  var packs = [Snowpack {}; slope_count]
  for slope in Slope.all {
    for day in 0..=calendar.opening_day { packs[Int(slope)].weather(day, winter[day].on(slope)) }
  }

  Season { seed, day: calendar.opening_day, winter, snow: packs }
}

// The weather of every day so far, by its Day.
pub fn Season.log(self) -> [Weather] { @winter[..@day + 1] }

pub fn Season.pits_left(self) -> Int { pits_per_morning - @pits.size }

pub fn Season.pit_on(self, slope: Slope) -> read Pit? {
  @pits.first_where(dug => dug.slope == slope)
}

// Returns whether the slope now has a pit. Going back to one that's already dug takes no time.
pub fn Season.dig(edit self, slope: Slope) -> Bool {
  claim result == @pits.any(dug => dug.slope == slope)
  claim if (old @pits).size < 3 { result }

  if @pits.any(dug => dug.slope == slope) { return true }
  if @pits_left() == 0 { return false }
  @pits.push(Pit { slope, day: @day, column: @snow[Int(slope)] })
  true
}

pub fn Season.tap(edit self, slope: Slope) {
  if @pits.find_where(dug => dug.slope == slope) is some(at) { @pits[at].tap() }
}
