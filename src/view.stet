// Lays out the screen: a header, a body, a line of news and a line of keys.
import extra/term_ui as ui
import extra/tui { Frame, Run }
import ./app { App }
import ./calendar
import ./keys
import ./map
import ./paint { run, strong }
import ./pit_page
import ./weather_log

pub fn show(edit state: App) {
  keys.handle(edit state)
  ui.canvas((edit frame) => draw(edit frame, state))
}

fn draw(edit frame: Frame, state: App) {
  frame.put_frame(0, 0, paint.blank(frame.columns, frame.rows))
  draw_header(edit frame, state)

  var body = paint.blank(frame.columns - weather_log.width, frame.rows - 3)
  match state.screen {
    :map => map.draw(edit body, state.season, state.selected)
    :pit(cursor) =>
      pit_page.draw(edit body, state.pit(), cursor, map.status(state.season, state.selected))
  }

  frame.put_frame(0, 1, body)

  var log = paint.blank(weather_log.width, body.rows)
  weather_log.draw(edit log, state.season, state.log_top(), state.layer_in_focus())
  frame.put_frame(body.columns, 1, log)

  frame.put_row(1, frame.rows - 2, news(state))
  draw_hints(edit frame, state)
}

fn draw_header(edit frame: Frame, state: App) {
  now = state.season
  paint.fill_row(edit frame, 0, paint.panel)
  frame.put_row(1, 0, [
    strong("{calendar.weekday(now.day)} {calendar.date(now.day)}", paint.white, paint.panel),
    run(
      "  day {now.day - calendar.opening_day + 1}/{calendar.season_days}",
      paint.gray,
      paint.panel,
    ),
    run(if now.is_busy() { "  busy" } else { "" }, paint.gold, paint.panel),
    run("  pits left {now.pits_left()}", paint.white, paint.panel),
  ])
}

fn news(state: App) -> List<Run> {
  if not state.notice.is_empty() { return [strong(state.notice, paint.gold)] }
  match state.screen {
    :map => slope_facts(state)
    :pit(_) => pit_page.reading(state.pit(), state.season.worst_jolt(state.selected))
  }
}

fn slope_facts(state: App) -> List<Run> {
  slope = state.selected
  [
    strong(slope.title, paint.gold),
    run("  faces {slope.aspect.title}, {slope.height.with_commas()} m, {slope.pitch.title}"),
    run(", ${state.season.takings(slope).with_commas()} today"),
  ]
}

fn draw_hints(edit frame: Frame, state: App) {
  row = frame.rows - 1
  paint.fill_row(edit frame, row, paint.panel)
  var runs = List<Run>()
  for (key, action) in keys.hints(state) {
    runs.push(strong(key, paint.gold, paint.panel))
    runs.push(run(" {action}  ", paint.white, paint.panel))
  }

  frame.put_row(1, row, runs)
}
