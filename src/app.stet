// What the player is looking at, and what each of their actions does. Nothing here draws.
import ./calendar { Day }
import ./handbook { Page }
import ./mountain { Slope, slope_count }
import ./paint { dollars }
import ./pit { Pit }
import ./playback { Tick }
import ./season { Refusal, Season }
import ./slide { Slide }
import ./snow { Layer }
import ./waiting { Wait }

pub type Screen =
  | map
  | pit(cursor: Size)   // The selected slope's pit, and the layer that's pointed at.
  | charge_slide(Tick)  // The slide that a charge has just brought down,
  | charge_report       // and its report.
  | day(Tick)           // It stops at the last tick, until the player moves on.
  | report(Size)        // One of today's slides.
  | ending

// Either of these covers the screen, and holds up the day, until it's dismissed.
pub type Overlay = handbook(Page) | quit_question

pub type App {
  pub readonly season: Season,
  pub readonly selected: Slope = :raven_chute,
  pub readonly screen: Screen = :map,
  pub overlay: Overlay? = none,
  pub readonly notice: Text = "",  // What the last key did, or why it seemed to do nothing.
  log_scroll: Size = 0,  // How many days back the weather log starts.
  ended_wait: Wait? = none,  // Today's slides ended it, and it's summed up after their reports.
}
  // Decisions are offered only at dawn.
  claim (@screen is :map | :pit(_) | :charge_slide(_) | :charge_report) == (@season.phase is :dawn)
  claim if @screen is :report(at) { at < @season.slides.size }
  claim if @screen is :ending { @season.is_over() }
  claim if @ended_wait is some(wait) { @screen is :report(_) | :ending and wait.days >= 1 }
  // No report is skipped, however many days pass. An action gets past at most one slide, and only
  // by putting it on the screen.
  claim every pub method except [replay_winter, next_winter] {
    slides_reached(@screen, @season)
      <= slides_reached(old @screen, old @season)
        + (if @screen is :report(_) | :charge_slide(_) { 1 } else { 0 })
  }
  // They come one at a time, and the next dawn or the verdict waits for the last. Only a wait can
  // leave a day from its dawn.
  claim every pub method except [replay_winter, next_winter, wait] {
    if @season.day == old @season.day and @screen is not :ending {
      reports_reached(@screen, @season) <= reports_reached(old @screen, old @season) + 1
    } else {
      reports_reached(old @screen, old @season) == (old @season).slides.size
        and (old @season).phase is :evening
    }
  }
  // Nor is a charge's. Its slide goes on the screen at once, and only its report can follow that.
  claim every pub method {
    if old @screen is :charge_slide(_) {
      @screen is :charge_slide(_) | :charge_report and @season == old @season
    }
  }
  claim every pub method {
    if @season.charges.size > (old @season).charges.size
        and @season.charges.last()?.slid is not none {
      @screen is :charge_slide(_)
    }
  }
  // Only Enter or `w` brings a report, and only Enter leaves one. If time could do either, a key
  // that was meant for one screen could land on the next.
  claim every pub method except [carry_on, wait] {
    if is_report(@screen) or is_report(old @screen) {
      @screen == old @screen and @season == old @season
    }
  }
  // After a day with a slide, the player gets the next dawn to decide. An action runs the lifts
  // only if they were deciding, and none of the days that it leaves behind had a slide of its own.
  claim every pub method except [replay_winter, next_winter] {
    if waiting.last_played(@season) > waiting.last_played(old @season) {
      old @screen is :map | :pit(_) and earlier_slides(@season) == earlier_slides(old @season)
    }
  }
  // Nothing carries the player past a dawn whose weather has turned.
  claim every pub method except [replay_winter, next_winter] {
    every day in old @season.day + 1..waiting.last_played(@season) + 1 {
      waiting.is_calm(@season.log()[day])
    }
  }

spec fn is_report(screen: Screen) -> Bool { screen is :report(_) | :charge_report }

// How many of today's slides have had their report on the screen.
spec fn reports_reached(screen: Screen, now: Season) -> Int {
  match screen {
    :map | :pit(_) | :charge_slide(_) | :charge_report | :day(_) => 0
    :report(at) => at + 1
    :ending => now.slides.size
  }
}

// How many slides came before today's lifts started, counting the charges'.
spec fn earlier_slides(now: Season) -> Int { now.all_slides.size - now.slides.size }

// How many of the whole season's slides have been on the screen.
spec fn slides_reached(screen: Screen, now: Season) -> Int {
  earlier_slides(now) + reports_reached(screen, now)
}

pub fn App.new(seed: Int) -> App { App { season: Season.new(seed) } }

// Whether it's dawn, with no charge's slide to be seen first.
pub fn App.is_deciding(self) -> Bool { @screen is :map | :pit(_) }

pub fn App.select(edit self, slope: Slope) {
  require @is_deciding()

  (@selected, @screen) = (slope, :map)
}

pub fn App.clear_notice(edit self) { @notice.clear() }

// The slopes are numbered clockwise, so a step of 1 goes that way round the mountain.
pub fn App.select_next(edit self, step: Int) {
  @select(Slope.all[(Int(@selected) + step).floor_mod(slope_count)])
}

pub fn App.scroll_log(edit self, days: Int) {
  @log_scroll = (@log_scroll + days).clamp(0, @season.day)
}

// The day at the top of the weather log.
pub fn App.log_top(self) -> Day { @season.day - @log_scroll }

pub fn App.set_open(edit self, is_open: Bool) {
  require @is_deciding()

  @season.set_open(@selected, is_open)
  @mention_debris([@selected])
}

pub fn App.set_all_open(edit self, is_open: Bool) {
  require @is_deciding()

  for slope in Slope.all { @season.set_open(slope, is_open) }
  @mention_debris(Slope.all)
}

// The sign of a run under debris doesn't show how it has just been set.
fn App.mention_debris(edit self, slopes: [Slope]) {
  buried = slopes.filter(slope => @season.run_state(slope) is :buried)
  first = buried.first() else return
  names = buried.map(slope => slope.title).join(" and ")
  setting = if @season.is_set_open[Int(first)] { "open" } else { "closed" }
  @notice = "Debris closes {names} today. Next dawn: {setting}."
}

pub fn App.dig(edit self) {
  require @is_deciding()

  if @season.dig(@selected) {
    @screen = :pit(max(@pit().column.layers.size - 1, 0))
  } else {
    @notice = "There's no time for another pit. The lifts are about to start."
  }
}

pub fn App.pit(self) -> read Pit {
  @season.pit_on(@selected) else panic("a pit is shown only after it's dug")
}

// A new break draws the cursor to it, unless that would take it away from a pop.
pub fn App.tap(edit self) {
  require @is_deciding()

  if @pit().is_finished() { return }
  @season.tap(@selected)
  news = @pit().first_pop() else @pit().breaks().max_by(found => found.tap)
  if news is some(found) and found.tap == @pit().taps { @screen = :pit(found.layer) }
}

// A step of 1 goes up toward the surface.
pub fn App.move_cursor(edit self, step: Int) {
  if @screen is :pit(cursor) and 0 <= cursor + step < @pit().column.layers.size {
    @screen = :pit(cursor + step)
  }
}

pub fn App.leave_pit(edit self) {
  require @screen is :pit(_)

  @screen = :map
}

// The layer whose days are picked out in the weather log, and the slope that it's on.
pub fn App.layer_in_focus(self) -> (Layer, Slope)? {
  :pit(cursor) = @screen else return none
  (try @pit().column.layers.get(cursor), @selected)
}

table why_not(refusal: Refusal) -> Str {
  :none_left       => "You've fired all of this winter's charges."
  :none_left_today => "There's no time for another charge. The lifts are about to start."
  :already_fired   => "You've already fired on this slope this morning."
}

pub fn App.fire(edit self) {
  require @is_deciding()

  if @season.fire(@selected) is some(refusal) {
    @notice = why_not(refusal)
  } else if @season.charges.last()?.slid is none {
    @notice = "Nothing moved on {@selected.title}. That's no all-clear."
  } else {
    @screen = :charge_slide(0)
  }
}

pub fn App.charge_slide(self) -> Slide {
  @season.charges.last()?.slid else panic("a charge's slide is shown only after it's fired")
}

pub fn App.start_lifts(edit self) {
  require @is_deciding()

  @season.start_lifts()
  (@screen, @log_scroll) = (:day(0), 0)
}

// Whether this is somewhere that a wait which began on that day may stop.
spec fn App.has_waited_since(self, first_day: Int) -> Bool {
  days = waiting.last_played(@season) + 1 - first_day
  1 <= days <= 7 and match @screen {
    :map => @ended_wait is none and (days == 7 or not waiting.is_calm(@season.log()[@season.day]))
    :report(at) => at == 0 and @ended_wait?.days == days
    :ending => @season.slides.is_empty()
    else => false
  }
}

// A wait skips every screen but a slide's report, which nothing may skip.
pub fn App.wait(edit self) {
  require @screen is :map
  claim waiting.plays_into(old @season, @season) and @selected == old @selected
  claim @has_waited_since(old @season.day)

  @log_scroll = 0
  wait = waiting.play(edit @season)
  if @season.phase is :dawn {
    @notice = summary(wait)
  } else if @season.slides.is_empty() {
    @screen = :ending
  } else {
    (@screen, @ended_wait) = (:report(0), wait)
  }
}

fn summary(wait: Wait) -> Text {
  "Waited {wait.days.with_noun("day", "days")}. "
    + "The runs took {dollars(wait.earned)}, and closures cost {dollars(wait.forgone)}."
}

pub fn App.is_playing(self) -> Bool { @screen is :day(tick) and tick < playback.last_tick }

pub fn App.is_animated(self) -> Bool {
  @is_playing() or (@screen is :charge_slide(tick) and tick < playback.last_slide_tick)
}

pub fn App.tick(edit self) {
  if @screen is :day(tick) and tick < playback.last_tick { @screen = :day(tick + 1) }
  if @screen is :charge_slide(tick) and tick < playback.last_slide_tick {
    @screen = :charge_slide(tick + 1)
  }
}

// How much of the day has been seen. It's none at dawn.
pub fn App.time(self) -> Tick? {
  if @screen is :day(tick) { return tick }
  if @season.phase is :evening { playback.last_tick } else { none }
}

// Skips to the evening, or goes on from there through the slides' reports to the next dawn. A
// charge's slide goes on to its report, and from there to the same dawn.
pub fn App.carry_on(edit self) {
  spec reached = reports_reached(old @screen, old @season)
  claim if (old @season).phase is :evening and not (old self).is_playing() {
    if reached < (old @season).slides.size {
      @screen is :report(at)
        and at == reached
        and @season == old @season
        and @ended_wait == old @ended_wait
    } else if (old @season).is_over() {
      @screen is :ending and @season == old @season
    } else {
      @screen is :map
        and @season.day == old @season.day + 1
        and waiting.step(old @season) == @season
    }
  }

  claim if old @screen is :charge_slide(_) { @screen is :charge_report }
  claim if old @screen is :charge_report { @screen is :map and @season == old @season }

  match @screen {
    :map | :pit(_) | :ending => {}
    :charge_slide(_) => @screen = :charge_report
    :charge_report => @screen = :map
    :day(tick) if tick < playback.last_tick => @screen = :day(playback.last_tick)
    :day(_) => @report_from(0)
    :report(at) => @report_from(at + 1)
  }
}

fn App.report_from(edit self, at: Size) {
  if at < @season.slides.size {
    @screen = :report(at)
  } else if @season.is_over() {
    @screen = :ending
  } else {
    @season.sleep()
    @screen = :map
    if @ended_wait.take() is some(wait) { @notice = summary(wait) }
  }
}

// Whether quitting now would lose a season that's under way.
pub fn App.has_progress(self) -> Bool { @season.full_income > 0 and @screen is not :ending }

pub fn App.replay_winter(edit self) {
  require @screen is :ending

  self = App.new(@season.seed)
}

// Any seed will do, so the last one wraps round to the first.
pub fn App.next_winter(edit self) {
  require @screen is :ending

  self = App.new(@season.seed +% 1)
}
