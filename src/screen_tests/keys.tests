// Which keys work on which screen, the hints that name them, and quitting.
import ./game { Game, Keystrokes, quiet_start, screen_after }

test "b does nothing in the handbook, the day, the evening, a report or the verdict" {
  var game = Game.new(12)
  for (typed, shows) in [
    ("2?", "MORNING SKI"),
    ("\rs", "9:00"),
    ("\r", "16:00"),
    ("\r", "The clues"),
  ] {
    screen = game.press(typed)
    expect screen.contains(shows) and game.press("b") == screen
  }

  verdict = game.play_out()
  expect game.press("b") == verdict and game.state.season.charges_fired == 0
}

test "w does nothing in a pit, the handbook, a charge's slide, the day, the evening or a report" {
  var game = Game.new(12)
  for (typed, shows) in [
    ("2d", "Pit on Icebox"),
    ("\r?", "MORNING SKI"),
    ("\r6b", "Solarium lets go!"),
    ("\r", "Your charge"),
    ("\rs", "9:00"),
    ("\r", "16:00"),
    ("\r", "The clues"),
    ("q", "won't be saved"),
  ] {
    screen = game.press(typed)
    expect screen.contains(shows) and game.press("w") == screen
  }
}

test "w does nothing at the verdict" {
  var game = Game.new(12)
  verdict = game.play_out()
  expect game.press("w") == verdict
}

test "the key hints name the charge, and all of them fit" {
  expect screen_after("").contains("b charge") and screen_after("").contains("q quit")
  expect screen_after("d").contains("b charge") and screen_after("d").contains("Enter map")
}

test "the key hints name the wait, on the map alone" {
  expect screen_after("").contains("s start  w wait  ? help  q quit")
  expect not screen_after("d").contains("w wait")
}

test "q asks first, if there's a season to lose" {
  var game = Game.new(quiet_start)
  expect game.press("s\r\rq").contains("won't be saved") and not game.session.has_quit()
  expect game.press("n").contains(" 2/63") and not game.session.has_quit()
  _ = game.press("qy")
  expect game.session.has_quit()
}

type Extent = Int where 0 <= it <= 130

test "no keys break the game, on a screen of any size" (
  seed: Int,
  choices: Keystrokes,
  columns: Extent,
  rows: Extent,
) {
  var game = Game.new(seed, (columns, rows / 3))
  _ = game.press("")
  for choice in choices {
    game.send_any_key(choice)
    _ = game.watch(Int(choice % 2))
    if game.session.has_quit() { break }

    // Decisions and charges are offered only at dawn.
    expect (game.state.screen is :map | :pit(_) | :blast(_) | :blast_report)
      == (game.state.season.phase is :dawn)
  }
}
