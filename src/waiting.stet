// Waiting for the weather to turn: the season plays on, a day at a time, with no decisions.
import ./season { Season }
import ./weather { Weather }

pub const max_days = 7

// A dawn with this many cm of new snow ends a wait.
pub const heavy_snow = 7

fn has_turned(entry: Weather) -> Bool {
  entry.is_rain() or entry.snowfall >= heavy_snow or entry.wind > weather.drifting_wind
}

// The days that one wait has played so far.
pub type Wait {
  pub readonly days: Size = 0,
  pub readonly earned: Int = 0,
  pub readonly forgone: Int = 0,  // What closures cost.
}

pub fn Wait.new() -> Wait { Wait {} }

// The weather on the first morning doesn't count, since the player has seen it.
fn Wait.ends_at(self, dawn: Season) -> Bool {
  @days >= max_days or (@days > 0 and has_turned(dawn.log()[dawn.day]))
}

// Plays on to the dawn that ends the wait. It stops short on an evening that has slides to report,
// or that ends the season, and can be called again from the next dawn.
pub fn Wait.play(edit self, edit now: Season) {
  require now.phase is :dawn

  while not @ends_at(now) {
    now.start_lifts()
    @days += 1
    @earned += now.earned_today()
    @forgone += now.forgone_today()
    if not now.slides.is_empty() or now.is_over() { return }
    now.sleep()
  }
}
