// The game with no terminal, for the tests that press its keys and read its screen.
import colors { ColorSupport }
import extra/term_ui as ui
import extra/tui { Frame }
import ../app { App }
import ../calendar
import ../mountain { Slope }
import ../playback
import ../slide { Slide }
import ../view

// Nothing slides on this winter's opening day.
pub const quiet_start = 4

pub const up = "\x1b[A"
pub const down = "\x1b[B"
pub const left = "\x1b[D"
pub const right = "\x1b[C"

// Digs on the chosen slope, gives it all 12 taps, and goes back to the map.
pub const whole_pit = "dtttttttttttt\r"

pub type Morning = Int where calendar.opening_day <= it <= calendar.closing_day

// Choices for `Game.send_any_key`.
pub type Keystrokes = List<u8> where it.size <= 60

pub data Game { state: App, session: ui.Session, palette: ColorSupport }

pub fn Game.new(
  seed: Int,
  size: (Int, Int) = (80, 24),
  palette: ColorSupport = :true_color,
) -> Game {
  Game { state: App.new(seed), session: ui.Session.new(size), palette }
}

pub fn Game.frame(edit self) -> Frame {
  @session.render((edit provider) => with ui.View = edit provider {
    view.show(edit @state, @palette)
  })
}

// Types the keys, and returns the text on the screen.
pub fn Game.press(edit self, typed: Str) -> Text {
  @session.send_keys(typed)
  @frame().text()
}

// Sends one of the keys that the last frame was listening for.
pub fn Game.send_any_key(edit self, choice: u8) {
  events = @session.active_events()
  @session.send_event(events[choice % events.size])
}

// Lets the clock tick with no key pressed, and returns the text on the screen.
pub fn Game.watch(edit self, ticks: Int) -> Text {
  for _ in 0..ticks {
    @session.advance(playback.tick_time)
    _ = @press("")
  }

  @press("")
}

// Carries on to the map or the verdict, and returns the day's slides that were reported on the way.
pub fn read_reports(edit state: App) -> List<Slide> {
  var reported = List<Slide>()
  while not state.is_deciding() and state.screen is not :ending {
    if state.screen is :report(at) { reported.push(state.season.slides[at]) }
    state.carry_on()
  }

  reported
}

// Plays whole days with every run closed, up to the dawn of this date.
pub fn Game.close_until(edit self, date: Str) {
  while calendar.date(@state.season.day) != date {
    @state.set_all_open(false)
    @state.start_lifts()
    _ = read_reports(edit @state)
  }
}

// Runs the day, and returns the screen with the report on this slope's slide.
pub fn Game.report_on(edit self, slope: Slope) -> Text {
  var screen = @press("s\r")
  at = @state.season.slides.find_where(slid => slid.slope == slope) else panic("it should slide")
  for _ in 0..=at { screen = @press("\r") }
  screen
}

// Plays the rest of the season with the runs as they're set, and returns the verdict.
pub fn Game.play_out(edit self) -> Text {
  while @state.screen is not :ending { _ = @press("s\r\r") }
  @press("")
}

pub fn screen_after(typed: Str) -> Text {
  var game = Game.new(quiet_start)
  game.press(typed)
}

// Opens or closes runs on the first morning, and stops at 9:00 on the day of the first slide.
pub fn first_slide_day(seed: Int, typed: Str = "O") -> Game {
  var game = Game.new(seed)
  _ = game.press(typed + "s")
  while game.state.season.slides.is_empty() { _ = game.press("\r\rs") }
  game
}

// The line under the map.
pub fn news(screen: Str) -> Text { screen.lines()[22].trim() }

// The report's side of the screen, as one line.
pub fn report_text(screen: Str) -> Text {
  side = screen.lines()[1..22]
    .map(line => line.pad_end(80).char_list()[37..].map(char => "{char}").join(""))
  side.join(" ").words().list().join(" ")
}
