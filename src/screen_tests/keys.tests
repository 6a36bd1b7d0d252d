// Which keys work on which screen, the hints that name them, and quitting.
import ./game { Game, Keystrokes, quiet_start, screen_after }

test "b does nothing in the handbook, the day, the evening, a report or the verdict" {
  var game = Game.new(12)
  for (typed, shows) in [
    ("2?", "MORNING SKI"),
    ("\rs", "9:00"),
    ("\r", "16:00"),
    ("\r", "The clues"),
  ] {
    screen = game.press(typed)
    expect screen.contains(shows) and game.press("b") == screen
  }

  verdict = game.play_out()
  expect game.press("b") == verdict and game.state.season.charges_fired == 0
}

test "w does nothing in a pit, the handbook, a charge's slide, the day, the evening or a report" {
  var game = Game.new(12)
  for (typed, shows) in [
    ("2d", "Pit on Icebox"),
    ("\r?", "MORNING SKI"),
    ("\r6b", "Solarium lets go!"),
    ("\r", "Your charge"),
    ("\rs", "9:00"),
    ("\r", "16:00"),
    ("\r", "The clues"),
    ("q", "won't be saved"),
  ] {
    screen = game.press(typed)
    expect screen.contains(shows) and game.press("w") == screen
  }
}

test "w does nothing at the verdict" {
  var game = Game.new(12)
  verdict = game.play_out()
  expect game.press("w") == verdict
}

test "the key hints name the charge, and all of them fit" {
  expect screen_after("").contains("b charge") and screen_after("").contains("q quit")
  expect screen_after("d").contains("b charge") and screen_after("d").contains("Enter map")
}

test "the key hints name the wait, on the map alone" {
  expect screen_after("").contains("s start  w wait  ? help  q quit")
  expect not screen_after("d").contains("w wait")
}

const page_up = "\x1b[5~"
const page_down = "\x1b[6~"

test "Tab chooses the next slope, and the page keys scroll the log by a week" {
  var game = Game.new(quiet_start)
  expect game.press("\t").contains("▶2 Icebox")
  expect game.press(page_down + page_down).lines()[3].contains("Nov 30")
  expect game.press(page_up).lines()[3].contains("Dec 7")
}

const escape = "\x1b"

test "Esc leaves a pit, the handbook and the question about quitting" {
  (typed, shows) = each(("d", "Pit on Raven Chute"), ("?", "MORNING SKI"), ("q", "won't be saved"))
  var game = Game.new(quiet_start)
  expect game.press("s\r\r").contains("Dec 15") and game.press(typed).contains(shows)
  screen = game.press(escape)
  expect screen.contains("▶1 Raven Chute") and screen.contains("s start")
  expect not screen.contains(shows) and not game.session.has_quit()
}

test "q asks first, if there's a season to lose" {
  var game = Game.new(quiet_start)
  expect game.press("s\r\rq").contains("won't be saved") and not game.session.has_quit()
  expect game.press("n").contains(" 2/63") and not game.session.has_quit()
  _ = game.press("qy")
  expect game.session.has_quit()
}

type Extent = Int where 0 <= it <= 130

test "no keys break the game, on a screen of any size" (
  seed: Int,
  choices: Keystrokes,
  columns: Extent,
  rows: Extent,
) {
  var game = Game.new(seed, (columns, rows / 3))
  _ = game.press("")
  for choice in choices {
    game.send_any_key(choice)
    _ = game.watch(Int(choice % 2))
    if game.session.has_quit() { break }

    // Decisions and charges are offered only at dawn.
    expect (game.state.screen is :map | :pit(_) | :charge_slide(_) | :charge_report)
      == (game.state.season.phase is :dawn)
  }
}
