// Lays out the screen: a header, a body, a line of news and a line of keys.
import extra/term_ui as ui
import extra/tui { Frame, Run }
import ./app { App }
import ./keys
import ./map
import ./paint { run, strong }
import ./pit_page
import ./status
import ./weather_log

pub fn show(edit state: App) {
  keys.handle(edit state)
  ui.canvas((edit frame) => draw(edit frame, state))
}

fn draw(edit frame: Frame, state: App) {
  frame.put_frame(0, 0, paint.blank(frame.columns, frame.rows))
  status.draw_header(edit frame, state)

  var body = paint.blank(frame.columns - weather_log.width, frame.rows - 3)
  match state.screen {
    :map | :day(_) => map.draw(edit body, state.season, state.selected, state.time())
    :pit(cursor) =>
      pit_page.draw(edit body, state.pit(), cursor, map.status(state.season, state.selected))
  }

  frame.put_frame(0, 1, body)

  var log = paint.blank(weather_log.width, body.rows)
  weather_log.draw(edit log, state.season, state.log_top(), state.layer_in_focus())
  frame.put_frame(body.columns, 1, log)

  frame.put_row(1, frame.rows - 2, status.news(state))
  draw_hints(edit frame, state)
}

fn draw_hints(edit frame: Frame, state: App) {
  row = frame.rows - 1
  paint.fill_row(edit frame, row, paint.panel)
  var runs = List<Run>()
  for (key, action) in keys.hints(state) {
    runs.push(strong(key, paint.gold, paint.panel))
    runs.push(run(" {action}  ", paint.white, paint.panel))
  }

  frame.put_row(1, row, runs)
}
