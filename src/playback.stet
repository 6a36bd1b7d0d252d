// The day as the player watches it. Its outcome is settled when the lifts start, and this says how
// much of that has been seen at each tick, which is ten minutes on the mountain's clock.
import ./mountain { Slope }
import ./season { Season }
import ./slide { Slide }

pub const ticks_per_hour = 6
pub const last_tick = 7 * ticks_per_hour
pub type Tick = Int where 0 <= it <= last_tick

pub const tick_time = 100ms

// How many ticks a slide takes to run its length.
const slide_ticks = 8

pub fn clock(tick: Tick) -> Text { "{9 + tick / ticks_per_hour}:{tick % ticks_per_hour}0" }

// Spreads slides over the middle of the day, with time for each to finish.
fn start_of(slid: Slide) -> Tick { 6 + (slid.day * 7 + Int(slid.slope) * 11) % 26 }

// How far a slide has run this many ticks after it starts, from 0 to 1.
pub fn progress_after(ticks: Int) -> F64 { F64(min(ticks + 1, slide_ticks)) / F64(slide_ticks) }

// Returns how far the slope's slide has run, from 0 to 1, or none if it hasn't slid.
pub fn slide_progress(now: Season, slope: Slope, tick: Tick) -> F64? {
  slid = try now.slide_on(slope)
  if tick < start_of(slid) { return none }
  progress_after(tick - start_of(slid))
}

// A charge's slide starts at once, and lies still from this tick on.
pub const last_slide_tick = slide_ticks - 1

pub fn latest_slide(now: Season, tick: Tick) -> Slide? {
  now.slides.filter(slid => start_of(slid) <= tick).max_by(slid => start_of(slid))
}

pub fn income(now: Season, tick: Tick) -> Int {
  now.income - now.earned_today() * (last_tick - tick) / last_tick
}

pub fn strikes(now: Season, tick: Tick) -> Int {
  to_come = now.slides.filter(slid => slid.was_open() and start_of(slid) > tick)
  now.strikes - to_come.sum(slid => season.strikes_for(slid.severity()))
}

expect clock(0) == "9:00" and clock(7) == "10:10" and clock(last_tick) == "16:00"

test "a day starts with dawn's totals, and ends with everything shown" (seed: Int) {
  var now = Season.new(seed)
  loop {
    dawn = (now.income, now.strikes)
    now.start_lifts()
    expect (income(now, 0), strikes(now, 0)) == dawn and latest_slide(now, 0) is none
    expect (income(now, last_tick), strikes(now, last_tick)) == (now.income, now.strikes)
    expect now.slides.all(slid => slide_progress(now, slid.slope, last_tick) == 1.0)
    if now.is_over() { break }
    now.sleep()
  }
}
