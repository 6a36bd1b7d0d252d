// Lays out the screen: a header, a body, a line of news and a line of keys.
import colors { ColorSupport }
import extra/term_ui as ui
import extra/tui { Frame, Run }
import ./app { App }
import ./ending_page
import ./handbook
import ./keys
import ./map
import ./paint { Paragraph, run, strong }
import ./pit_page
import ./report_page
import ./sixteen_colors
import ./status
import ./weather_log

pub fn show(edit state: App, palette: ColorSupport) {
  keys.handle(edit state)
  ui.canvas((edit frame) => {
    draw(edit frame, state)
    if palette is :ansi16 { sixteen_colors.adapt(edit frame) }
  })
}

fn draw(edit frame: Frame, state: App) {
  frame.put_frame(0, 0, paint.blank(frame.columns, frame.rows))
  status.draw_header(edit frame, state)

  var body = paint.blank(frame.columns, frame.rows - 3)
  draw_body(edit body, state)
  frame.put_frame(0, 1, body)

  frame.put_row(1, frame.rows - 2, status.news(state))
  draw_hints(edit frame, state)
}

fn draw_body(edit body: Frame, state: App) {
  if state.overlay is some(:handbook(page)) { return draw_page(edit body, handbook.text(page)) }

  now = state.season
  match state.screen {
    :map => draw_map(edit body, state, :dawn)
    :day(tick) => draw_map(edit body, state, :day(tick))
    :charge_slide(tick) => draw_map(edit body, state, :charge_slide(state.charge_slide(), tick))
    :charge_report => report_page.draw(edit body, now, state.charge_slide())
    :pit(cursor) => beside_log(edit body, state, (edit left) => {
      pit_page.draw(edit left, now, state.pit(), cursor)
    })
    :report(at) => report_page.draw(edit body, now, now.slides[at])
    :ending => draw_card(edit body, ending_page.text(now))
  }
}

fn draw_map(edit body: Frame, state: App, scene: map.Scene) {
  beside_log(
    edit body,
    state,
    (edit left) => map.draw(edit left, state.season, state.selected, scene),
  )
}

const page_width = 76

fn draw_page(edit body: Frame, text: [Paragraph]) {
  width = min(body.columns - 2, page_width)
  top = max((body.rows - paint.height(text, width)) / 2, 0)
  paint.write(edit body, (body.columns - width) / 2, top, width, text)
}

const card_width = 58

// Lays a card over the mountain at dusk.
fn draw_card(edit body: Frame, text: [Paragraph]) {
  map.draw_ground(edit body, 1.0)
  var card = paint.blank(min(body.columns, card_width), paint.height(text, card_width - 4) + 2)
  paint.write(edit card, 2, 1, card.columns - 4, text)
  body.put_frame((body.columns - card.columns) / 2, max((body.rows - card.rows) / 2, 0), card)
}

fn beside_log(edit body: Frame, state: App, draw_left: fn(edit Frame)) {
  var left = paint.blank(body.columns - weather_log.width, body.rows)
  draw_left(edit left)
  body.put_frame(0, 0, left)

  var log = paint.blank(weather_log.width, body.rows)
  weather_log.draw(edit log, state.season, state.log_top(), state.layer_in_focus())
  body.put_frame(left.columns, 0, log)
}

fn draw_hints(edit frame: Frame, state: App) {
  row = frame.rows - 1
  paint.fill_row(edit frame, row, paint.panel)
  var runs = List<Run>()
  for (key, action) in keys.hints(state) {
    runs.push(strong(key, paint.gold, paint.panel))
    runs.push(run(" {action}  ", paint.white, paint.panel))
  }

  frame.put_row(1, row, runs)
}
