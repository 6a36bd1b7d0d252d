// The header, and the line of news under the map.
import extra/tui { Frame, Run }
import ./app { App }
import ./calendar { Day }
import ./labels
import ./mountain { Slope }
import ./paint { dollars, run, strong }
import ./pit { Pit }
import ./pit_page
import ./playback { Tick }
import ./report_page
import ./season { Season }
import ./slide { Slide }

pub fn draw_header(edit frame: Frame, state: App) {
  now = state.season
  paint.fill_row(edit frame, 0, paint.panel)
  moment = state.time().map(tick => playback.clock(tick)) else "pits left {now.pits_left()}"
  frame.put_row(1, 0, [
    strong("{calendar.weekday(now.day)} {calendar.date(now.day)}", paint.white, paint.panel),
    run("  {now.day - calendar.opening_day + 1}/{calendar.season_days}", paint.gray, paint.panel),
    run("  {moment}", paint.white, paint.panel),
    strong(if now.is_busy() { "  busy" } else { "" }, paint.gold, paint.panel),
  ])

  tick = state.time() else playback.last_tick
  strikes = min(playback.strikes(now, tick), season.max_strikes)
  score = [
    strong(dollars(playback.income(now, tick)), paint.green, paint.panel),
    run(
      share(state),
      if now.income_percent() < season.break_even_percent { paint.red } else { paint.gray },
      paint.panel,
    ),
    run("  strikes ", paint.gray, paint.panel),
    strong("X".repeat(strikes), paint.red, paint.panel),
    run("-".repeat(season.max_strikes - strikes), paint.gray, paint.panel),
  ]
  frame.put_row(frame.columns - tui.row_width(score) - 1, 0, score)
}

// The day's share is held back until the day has been seen.
fn share(state: App) -> Text {
  if state.is_playing() { return "" }
  " {state.season.income_percent()}%, need {season.break_even_percent}%"
}

pub fn news(state: App) -> List<Run> {
  if state.overlay is some(:handbook(_)) { return [] }
  if state.overlay is some(:quit_question) {
    return [strong("Leave the mountain? The season won't be saved.", paint.gold)]
  }

  if not state.notice.is_empty() { return [strong(state.notice, paint.gold)] }
  match state.screen {
    :map => slope_facts(state.season, state.selected)
    :pit(_) => pit_page.reading(state.season, state.pit())
    :charge_slide(_) => announcement(state.charge_slide())
    :charge_report => report_page.outcome(state.charge_slide())
    :day(tick) => if state.is_playing() { radio(state.season, tick) } else { evening(state.season) }
    :report(at) => report_page.outcome(state.season.slides[at])
    :ending => []
  }
}

// Includes the slope's last pit and its last slide, to save the player from taking notes.
fn slope_facts(now: Season, slope: Slope) -> List<Run> {
  var runs: List<Run> = [
    strong(slope.title, paint.gold),
    run("  {slope.aspect.title}, {slope.height.with_commas()} m, {slope.pitch.title}"),
    run(", {dollars(now.takings(slope))}"),
  ]

  // A pit that still stands has its reading on the sign.
  last_pit =
    now.all_pits.last_where(dug => dug.slope == slope and (dug.day < now.day or dug.is_gone))
  if last_pit is some(dug) {
    runs.extend([run(pit_label(dug, now.day), paint.gray), labels.pit_tag(dug)])
  }

  if now.all_slides.last_where(slid => slid.slope == slope) is some(slid) {
    runs.push(run("  slid {calendar.date(slid.day)}", paint.gray))
  }

  runs
}

fn pit_label(dug: Pit, today: Day) -> Text {
  if dug.day == today { return "  before charge: " }
  date = calendar.date(dug.day)
  if dug.is_gone { "  {date} pre-charge " } else { "  dug {date}: " }
}

fn radio(now: Season, tick: Tick) -> List<Run> {
  if playback.latest_slide(now, tick) is some(slid) { return announcement(slid) }
  if now.earned_today() == 0 and now.slides.all(each => not each.was_open()) {
    [run("The lifts stand still, and the phone keeps ringing.")]
  } else {
    [run("The lifts are turning. Nothing to do now but watch.")]
  }
}

fn announcement(slid: Slide) -> List<Run> {
  name = slid.slope.title
  match slid.cause {
    :day(:open) => [strong("AVALANCHE on {name}, and it's open!", paint.red)]
    :day(:closed) => [strong("{name} lets go, behind your closure.")]
    :day(:buried) => [strong("{name} lets go again, above the debris.")]
    :charge(_) => [strong("The charge goes off, and {name} lets go!")]
  }
}

fn evening(now: Season) -> List<Run> {
  more = if now.charge_slides().is_empty() { "" } else { "more " }
  slides = if now.slides.is_empty() {
    "No {more}slides"
  } else {
    now.slides.size.with_noun("{more}slide", "{more}slides")
  }

  [
    strong(
      "{slides} today.",
      if now.slides.any(slid => slid.was_open()) { paint.red } else { paint.white },
    ),
    run(
      " The runs took {dollars(now.earned_today())}, and closures cost {dollars(now.forgone_today())}."
    ),
  ]
}
