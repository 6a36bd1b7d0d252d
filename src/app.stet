// What the player is looking at, and what each of their actions does. Nothing here draws.
import ./calendar { Day }
import ./mountain { Slope, slope_count }
import ./season { Season }

pub type App {
  pub readonly season: Season,
  pub readonly selected: Slope = :raven_chute,
  log_scroll: Size = 0,  // How many days back the weather log starts.
}

pub fn App.new(seed: Int) -> App { App { season: Season.new(seed) } }

pub fn App.select(edit self, slope: Slope) { @selected = slope }

// The slopes are numbered clockwise, so a step of 1 goes that way round the mountain.
pub fn App.select_next(edit self, step: Int) {
  @select(Slope.all[(Int(@selected) + step).floor_mod(slope_count)])
}

pub fn App.scroll_log(edit self, days: Int) {
  @log_scroll = (@log_scroll + days).clamp(0, @season.day)
}

// The day at the top of the weather log.
pub fn App.log_top(self) -> Day { @season.day - @log_scroll }

pub fn App.set_open(edit self, is_open: Bool) { @season.set_open(@selected, is_open) }

pub fn App.set_all_open(edit self, is_open: Bool) {
  for slope in Slope.all { @season.set_open(slope, is_open) }
}
