// Waiting for the weather to turn: the season plays on, a day at a time, with no decisions.
import ./season { Season }
import ./weather { Weather }

pub const max_days = 7

// A dawn with this many cm of new snow ends a wait.
pub const heavy_snow = 7

fn has_turned(entry: Weather) -> Bool {
  entry.is_rain() or entry.snowfall >= heavy_snow or entry.wind > weather.drifting_wind
}

// The handbook's weather, written out apart from `has_turned` so that it checks it.
pub spec fn is_calm(entry: Weather) -> Bool {
  entry.wind <= 25 and entry.snowfall < 7 and (entry.snowfall == 0 or entry.temperature < 1)
}

// What `s` makes of a dawn, and Enter of an evening, since a claim can't call a method that edits.
pub fn step(now: Season) -> Season? {
  if now.is_over() { return none }
  var next = copy now
  if now.phase is :dawn { next.start_lifts() } else { next.sleep() }
  next
}

spec fn after_steps(steps: Int, start: Season) -> Season? {
  if steps <= 0 { start } else { step(try after_steps(steps - 1, start)) }
}

// Whether playing one day at a time, with no decisions, leads from that dawn to `now`. Each
// day takes a step, and so does each night.
pub spec fn plays_into(dawn: Season, now: Season) -> Bool {
  after_steps(now.day + now.last_played() + 1 - 2 * dawn.day, dawn) == now
}

// The days that one wait played.
pub type Wait {
  pub readonly days: Size = 0,
  pub readonly earned: Int = 0,
  pub readonly forgone: Int = 0,  // What closures cost.
}
  claim @days <= 7

// Plays on to the dawn that ends the wait, or to the first evening that has slides to report or
// that ends the season.
pub fn play(edit now: Season) -> Wait {
  require now.phase is :dawn
  claim plays_into(old now, now)
  claim now.day >= (old now).day and result.days == now.last_played() + 1 - (old now).day
  claim result.days >= 1

  // Every dawn that it passes is calm, apart from the first, whose weather the player has seen.
  claim every day in (old now).day + 1..now.last_played() + 1 { is_calm(now.log()[day]) }

  // It stops only when it has to.
  claim if now.phase is :dawn {
    result.days >= 7 or not is_calm(now.log()[now.day])
  } else {
    not now.slides.is_empty() or now.is_over()
  }

  // No day that it leaves behind had a slide of its own, and it fires no charge.
  claim now.all_slides == (old now).all_slides + now.slides
  claim now.charges.size <= (old now).charges.size

  var wait = Wait {}
  loop {
    invariant now.phase is :dawn and plays_into(old now, now)
    invariant now.day >= (old now).day and wait.days == now.day - (old now).day and wait.days < 7

    now.start_lifts()
    wait.days += 1
    wait.earned += now.earned_today()
    wait.forgone += now.forgone_today()
    if not now.slides.is_empty() or now.is_over() { return wait }
    now.sleep()
    if wait.days == max_days or has_turned(now.log()[now.day]) { return wait }
  }
}
