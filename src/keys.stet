// What each key does.
import extra/term_ui as ui
import ./app { App }
import ./mountain { Slope }
import ./playback

fn typed(char: Char) -> Bool { ui.is_pressed(:char(char)) }

pub fn handle(edit state: App) {
  ui.intercept_keys(_ => {
    state.clear_notice()
    false
  })

  match state.overlay {
    none => on_screen(edit state)
    some(:handbook(_)) => in_handbook(edit state)
    some(:quit_question) => asked_to_quit(edit state)
  }
}

fn in_handbook(edit state: App) {
  if ui.is_pressed(:left) { state.set_overlay(:handbook(:basics)) }
  if ui.is_pressed(:right) { state.set_overlay(:handbook(:more)) }
  if ui.is_pressed(:enter) or ui.is_pressed(:escape) or typed('?') { state.set_overlay(none) }
  if typed('q') { quit(edit state) }
}

// A season isn't saved, so leaving one that's under way takes a second key.
fn quit(edit state: App) {
  if state.has_progress() { state.set_overlay(:quit_question) } else { ui.quit() }
}

fn asked_to_quit(edit state: App) {
  if typed('y') { ui.quit() }
  if typed('n') or ui.is_pressed(:escape) { state.set_overlay(none) }
}

fn on_screen(edit state: App) {
  match state.screen {
    :map => on_map(edit state)
    :pit(_) => in_pit(edit state)
    :charge_slide(_) | :charge_report | :day(_) | :report(_) => watching(edit state)
    :ending => at_ending(edit state)
  }

  if typed('?') { state.set_overlay(:handbook(:basics)) }
  if typed('q') { quit(edit state) }
}

fn on_map(edit state: App) {
  choose_slope(edit state)
  open_or_close(edit state)
  scroll_log(edit state)
  if typed('d') { state.dig() }
  if typed('b') { state.fire() }
  if typed('s') { state.start_lifts() }
  if typed('w') { state.wait() }
}

fn in_pit(edit state: App) {
  if typed('t') or typed(' ') { state.tap() }
  if typed('b') { state.fire() }
  if ui.is_pressed(:up) { state.move_cursor(1) }
  if ui.is_pressed(:down) { state.move_cursor(-1) }
  if ui.is_pressed(:enter) or ui.is_pressed(:escape) { state.leave_pit() }
  open_or_close(edit state)
  choose_slope(edit state)
}

fn watching(edit state: App) {
  if state.is_animated() and ui.every("day", playback.tick_time) { state.tick() }
  if ui.is_pressed(:enter) { state.carry_on() }
}

fn at_ending(edit state: App) {
  if typed('n') { state.next_winter() }
  if typed('r') { state.replay_winter() }
}

fn choose_slope(edit state: App) {
  for at, digit in "123456789".char_list() {
    if typed(digit) { state.select(Slope.all[at]) }
  }

  if ui.is_pressed(:right) or ui.is_pressed(:tab) { state.select_next(1) }
  if ui.is_pressed(:left) { state.select_next(-1) }
}

fn open_or_close(edit state: App) {
  if typed('o') { state.set_open(true) }
  if typed('c') { state.set_open(false) }
  if typed('O') { state.set_all_open(true) }
  if typed('C') { state.set_all_open(false) }
}

fn scroll_log(edit state: App) {
  if ui.is_pressed(:down) { state.scroll_log(1) }
  if ui.is_pressed(:up) { state.scroll_log(-1) }
  if ui.is_pressed(:page_down) { state.scroll_log(7) }
  if ui.is_pressed(:page_up) { state.scroll_log(-7) }
}

// The keys to list at the foot of the screen, each with what it does.
pub fn hints(state: App) -> List<(Str, Str)> {
  if state.overlay is some(:handbook(page)) {
    turn = if page is :basics { ("→", "next page") } else { ("←", "first page") }
    return [("Enter", "go on patrol"), turn, ("q", "quit")]
  }

  if state.overlay is some(:quit_question) { return [("y", "quit"), ("n", "stay")] }

  match state.screen {
    :map => [
      ("1-9", "slope"),
      ("d", "dig"),
      ("b", "charge"),
      ("o", "open"),
      ("c", "close"),
      ("s", "start"),
      ("w", "wait"),
      ("?", "help"),
      ("q", "quit"),
    ]
    :pit(_) => [
      ("t", "tap"),
      ("↑↓", "layer"),
      ("b", "charge"),
      ("o", "open"),
      ("c", "close"),
      ("Enter", "map"),
    ]
    :ending => [("n", "next winter"), ("r", "replay this one"), ("q", "quit")]
    :charge_slide(_) | :charge_report | :day(_) | :report(_) => [
      ("Enter", if state.is_animated() { "skip" } else { "carry on" }),
      ("q", "quit"),
    ]
  }
}
