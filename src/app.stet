// What the player is looking at, and what each of their actions does. Nothing here draws.
part app_rules

import ./calendar { Day }
import ./handbook { Page }
import ./mountain { Slope, slope_count }
import ./paint { dollars }
import ./pit { Pit }
import ./playback { Tick }
import ./season { Refusal, Season }
import ./slide { Slide }
import ./snow { Layer }
import ./waiting { Wait }

pub type Screen =
  | map
  | pit(cursor: Size)   // The selected slope's pit, and the layer that's pointed at.
  | charge_slide(Tick)  // The slide that a charge has just brought down,
  | charge_report       // and its report.
  | day(Tick)           // It stops at the last tick, until the player moves on.
  | report(Size)        // One of today's slides.
  | ending

// Either of these covers the screen, and holds up the day, until it's dismissed.
pub type Overlay = handbook(Page) | quit_question

pub type App {
  pub readonly season: Season,
  pub readonly selected: Slope = :raven_chute,
  pub readonly screen: Screen = :map,
  pub readonly overlay: Overlay? = none,
  pub readonly notice: Text = "",  // What the last key did, or why it seemed to do nothing.
  log_scroll: Size = 0,  // How many days back the weather log starts.
  ended_wait: Wait? = none,  // Today's slides ended it, and it's summed up after their reports.
}
  // Decisions are offered only at dawn.
  claim (@screen is :map | :pit(_) | :charge_slide(_) | :charge_report) == (@season.phase is :dawn)
  claim if @screen is :report(at) { at < @season.slides.size }
  claim if @screen is :ending { @season.is_over() }
  claim if @ended_wait is some(wait) { @screen is :report(_) | :ending and wait.days >= 1 }
  // Every action keeps these rules, which are spelled out in app_rules.stet.
  claim every pub method except [replay_winter, next_winter] { skips_no_slide(old self, self) }
  claim every pub method except [replay_winter, next_winter, wait] {
    finishes_the_day_first(old self, self)
  }
  claim every pub method { shows_a_charge_and_then_its_report(old self, self) }
  claim every pub method except [carry_on, wait] { leaves_reports_alone(old self, self) }
  claim every pub method except [replay_winter, next_winter] {
    passes_only_calm_dawns(old self, self)
  }
  claim every pub method except [replay_winter, next_winter] { stops_after_a_slide(old self, self) }

pub fn App.new(seed: Int) -> App { App { season: Season.new(seed) } }

// Whether it's dawn, with no charge's slide to be seen first.
pub fn App.is_deciding(self) -> Bool { @screen is :map | :pit(_) }

pub fn App.select(edit self, slope: Slope) {
  require @is_deciding()

  (@selected, @screen) = (slope, :map)
}

pub fn App.set_overlay(edit self, overlay: Overlay?) { @overlay = overlay }

pub fn App.clear_notice(edit self) { @notice.clear() }

// The slopes are numbered clockwise, so a step of 1 goes that way round the mountain.
pub fn App.select_next(edit self, step: Int) {
  @select(Slope.all[(Int(@selected) + step).floor_mod(slope_count)])
}

pub fn App.scroll_log(edit self, days: Int) {
  @log_scroll = (@log_scroll + days).clamp(0, @season.day)
}

// The day at the top of the weather log.
pub fn App.log_top(self) -> Day { @season.day - @log_scroll }

pub fn App.set_open(edit self, is_open: Bool) {
  require @is_deciding()

  @season.set_open(@selected, is_open)
  @mention_debris([@selected])
}

pub fn App.set_all_open(edit self, is_open: Bool) {
  require @is_deciding()

  for slope in Slope.all { @season.set_open(slope, is_open) }
  @mention_debris(Slope.all)
}

// The sign of a run under debris doesn't show how it has just been set.
fn App.mention_debris(edit self, slopes: [Slope]) {
  buried = slopes.filter(slope => @season.run_state(slope) is :buried)
  first = buried.first() else return
  names = buried.map(slope => slope.title).join(" and ")
  setting = if @season.is_set_open[Int(first)] { "open" } else { "closed" }
  @notice = "Debris closes {names} today. Next dawn: {setting}."
}

pub fn App.dig(edit self) {
  require @is_deciding()

  if @season.dig(@selected) {
    @screen = :pit(max(@pit().column.layers.size - 1, 0))
  } else {
    @notice = "There's no time for another pit. The lifts are about to start."
  }
}

pub fn App.pit(self) -> read Pit {
  @season.pit_on(@selected) else panic("a pit is shown only after it's dug")
}

// A new break draws the cursor to it, unless that would take it away from a pop.
pub fn App.tap(edit self) {
  require @is_deciding()

  if @pit().is_finished() { return }
  @season.tap(@selected)
  news = @pit().first_pop() else @pit().breaks().max_by(found => found.tap)
  if news is some(found) and found.tap == @pit().taps { @screen = :pit(found.layer) }
}

// A step of 1 goes up toward the surface.
pub fn App.move_cursor(edit self, step: Int) {
  if @screen is :pit(cursor) and 0 <= cursor + step < @pit().column.layers.size {
    @screen = :pit(cursor + step)
  }
}

pub fn App.leave_pit(edit self) {
  require @screen is :pit(_)

  @screen = :map
}

// The layer whose days are picked out in the weather log, and the slope that it's on.
pub fn App.layer_in_focus(self) -> (Layer, Slope)? {
  :pit(cursor) = @screen else return none
  (try @pit().column.layers.get(cursor), @selected)
}

table why_not(refusal: Refusal) -> Str {
  :none_left       => "You've fired all of this winter's charges."
  :none_left_today => "There's no time for another charge. The lifts are about to start."
  :already_fired   => "You've already fired on this slope this morning."
}

pub fn App.fire(edit self) {
  require @is_deciding()

  if @season.fire(@selected) is some(refusal) {
    @notice = why_not(refusal)
  } else if @season.charges.last()?.slid is none {
    @notice = "Nothing moved on {@selected.title}. That's no all-clear."
  } else {
    @screen = :charge_slide(0)
  }
}

pub fn App.charge_slide(self) -> Slide {
  @season.charges.last()?.slid else panic("a charge's slide is shown only after it's fired")
}

pub fn App.start_lifts(edit self) {
  require @is_deciding()

  @season.start_lifts()
  (@screen, @log_scroll) = (:day(0), 0)
}

// Whether this is somewhere that a wait which began on that day may stop.
spec fn App.has_waited_since(self, first_day: Int) -> Bool {
  days = @season.last_played() + 1 - first_day
  1 <= days <= 7 and match @screen {
    :map => @ended_wait is none and (days == 7 or not waiting.is_calm(@season.log()[@season.day]))
    :report(at) => at == 0 and @ended_wait?.days == days
    :ending => @season.slides.is_empty()
    else => false
  }
}

// A wait skips every screen but a slide's report, which nothing may skip.
pub fn App.wait(edit self) {
  require @screen is :map
  claim waiting.plays_into(old @season, @season) and @selected == old @selected
  claim @has_waited_since(old @season.day)

  @log_scroll = 0
  wait = waiting.play(edit @season)
  if @season.phase is :dawn {
    @notice = summary(wait)
  } else if @season.slides.is_empty() {
    @screen = :ending
  } else {
    (@screen, @ended_wait) = (:report(0), wait)
  }
}

fn summary(wait: Wait) -> Text {
  "Waited {wait.days.with_noun("day", "days")}. "
    + "The runs took {dollars(wait.earned)}, and closures cost {dollars(wait.forgone)}."
}

pub fn App.is_playing(self) -> Bool { @screen is :day(tick) and tick < playback.last_tick }

pub fn App.is_animated(self) -> Bool {
  @is_playing() or (@screen is :charge_slide(tick) and tick < playback.last_slide_tick)
}

pub fn App.tick(edit self) {
  if @screen is :day(tick) and tick < playback.last_tick { @screen = :day(tick + 1) }
  if @screen is :charge_slide(tick) and tick < playback.last_slide_tick {
    @screen = :charge_slide(tick + 1)
  }
}

// How much of the day has been seen. It's none at dawn.
pub fn App.time(self) -> Tick? {
  if @screen is :day(tick) { return tick }
  if @season.phase is :evening { playback.last_tick } else { none }
}

// Skips to the evening, or goes on from there through the slides' reports to the next dawn. A
// charge's slide goes on to its report, and from there to the same dawn.
pub fn App.carry_on(edit self) {
  claim carries_on(old self, self)

  match @screen {
    :map | :pit(_) | :ending => {}
    :charge_slide(_) => @screen = :charge_report
    :charge_report => @screen = :map
    :day(tick) if tick < playback.last_tick => @screen = :day(playback.last_tick)
    :day(_) => @report_from(0)
    :report(at) => @report_from(at + 1)
  }
}

fn App.report_from(edit self, at: Size) {
  if at < @season.slides.size {
    @screen = :report(at)
  } else if @season.is_over() {
    @screen = :ending
  } else {
    @season.sleep()
    @screen = :map
    if @ended_wait.take() is some(wait) { @notice = summary(wait) }
  }
}

// Whether quitting now would lose a season that's under way.
pub fn App.has_progress(self) -> Bool { @season.full_income > 0 and @screen is not :ending }

pub fn App.replay_winter(edit self) {
  require @screen is :ending

  self = App.new(@season.seed)
}

// Any seed will do, so the last one wraps round to the first.
pub fn App.next_winter(edit self) {
  require @screen is :ending

  self = App.new(@season.seed +% 1)
}
