import ./calendar
import ./mountain { Slope }
import ./terminals { Model }
import ./screen_tests/game {
  Game, Keystrokes, Morning, down, left, quiet_start, right, screen_after,
}

test "the handbook fits the screen, and holds up the day" {
  var game = Game.new(quiet_start)
  screen = game.press("s?")
  expect screen.contains("MORNING SKI PATROL") and screen.contains("only for play.")
  expect game.watch(20).contains("9:00") and game.press("\r").contains("Weather log")
}

test "the handbook's taps are the ones that the slopes get" {
  now = App.new(quiet_start).season
  expect [Slope.owl_woods, :icebox, :raven_chute].map(slope => now.worst_jolt(slope)) == [5, 6, 7]
}

test "q asks first, if there's a season to lose" {
  var game = Game.new(quiet_start)
  expect game.press("s\r\rq").contains("won't be saved") and not game.session.has_quit()
  expect game.press("n").contains(" 2/63") and not game.session.has_quit()
  _ = game.press("qy")
  expect game.session.has_quit()
}

test "the header has room for everything late in the season" {
  var game = Game.new(3)
  _ = game.press("C8o7o6o9o")
  while game.state.season.day < calendar.closing_day { _ = game.press("s\r\r\r\r\r") }
  header = game.press("").lines()[0]
  expect header.contains("Sun Feb 14  63/63  pits left 3  busy   ") and header.contains("need 60%")
}

type Extent = Int where 0 <= it <= 130

test "no keys break the game, on a screen of any size" (
  seed: Int,
  choices: Keystrokes,
  columns: Extent,
  rows: Extent,
) {
  var game = Game.new(seed, (columns, rows / 3))
  _ = game.press("")
  for choice in choices {
    game.send_any_key(choice)
    _ = game.watch(Int(choice % 2))
    if game.session.has_quit() { break }

    // Decisions and charges are offered only at dawn.
    expect (game.state.screen is :map | :pit(_) | :blast(_) | :blast_report)
      == (game.state.season.phase is :dawn)
  }
}

test "every screen can be drawn in a tiny terminal and in a huge one" {
  size = each((0, 0), (1, 1), (20, 4), (29, 5), (40, 12), (300, 90))
  var game = Game.new(12, size), in_16_colors = Game.new(12, size, :ansi16)
  for typed in [
    "?",
    right,
    "\r",
    "6b",
    "\r",
    "\r",
    "2d",
    "tttt",
    down,
    "\rs",
    "\r",
    "\r",
    "q",
    "n",
  ] {
    expect game.press(typed) == in_16_colors.press(typed)
  }

  _ = game.play_out()
  expect game.state.season.is_career_over()
}

test "b does nothing in the handbook, the day, the evening, a report or the verdict" {
  var game = Game.new(12)
  for (typed, shows) in [
    ("2?", "MORNING SKI"),
    ("\rs", "9:00"),
    ("\r", "16:00"),
    ("\r", "The clues"),
  ] {
    screen = game.press(typed)
    expect screen.contains(shows) and game.press("b") == screen
  }

  verdict = game.play_out()
  expect game.press("b") == verdict and game.state.season.charges_fired == 0
}

test "the key hints name the charge, and all of them fit" {
  expect screen_after("").contains("b charge") and screen_after("").contains("q quit")
  expect screen_after("d").contains("b charge") and screen_after("d").contains("Enter map")
}

test "the handbook explains charges, and all of it fits" {
  expect screen_after("?" + right).contains("15 a winter, 2 a morning, 1 to a slope")
  expect screen_after("?" + right).contains("stays on the map until Enter brings its report")
  expect paint.height(handbook.text(each(handbook.Page.all)), page_width) <= 21
}

test "the handbook explains waiting, and the log's arrows, which the hints leave out" {
  page = screen_after("?" + right).words().list().join(" ")
  expect page.contains("Press w on the map to wait.") and page.contains("at most 7 days")
  expect page.contains("rain, 7 cm of snow or more, or a wind over 25")
  expect page.contains("A day with a slide, on a closed run too, is the wait's last.")
  expect page.contains("↑ and ↓ scroll")
}

test "the arrows turn the handbook's pages, and Enter leaves it from either" {
  var game = Game.new(quiet_start)
  dawn = game.press("")
  first = game.press("?")
  expect first.contains("page 1 of 2") and first.contains("→ next page")
  expect game.press(left) == first
  second = game.press(right)
  expect second.contains("page 2 of 2") and second.contains("← first page")
  expect game.press(right) == second and game.press(left) == first
  expect game.press(right + "\r") == dawn and game.press("?") == first
}

test "a blank line parts the handbook's paragraphs" {
  (typed, opening) = each(("?", "A POP is"), ("?", "Closed runs"), ("?" + right, "Press b"))
  lines = screen_after(typed).lines()
  row = lines.find_where(line => line.trim().starts_with(opening)) else panic("it should be there")
  expect lines[row - 1].is_blank()
}

test "w does nothing in a pit, the handbook, a charge's slide, the day, the evening or a report" {
  var game = Game.new(12)
  for (typed, shows) in [
    ("2d", "Pit on Icebox"),
    ("\r?", "MORNING SKI"),
    ("\r6b", "Solarium lets go!"),
    ("\r", "Your charge"),
    ("\rs", "9:00"),
    ("\r", "16:00"),
    ("\r", "The clues"),
    ("q", "won't be saved"),
  ] {
    screen = game.press(typed)
    expect screen.contains(shows) and game.press("w") == screen
  }
}

test "w does nothing at the verdict" {
  var game = Game.new(12)
  verdict = game.play_out()
  expect game.press("w") == verdict
}

test "the key hints name the wait, on the map alone" {
  expect screen_after("").contains("s start  w wait  ? help  q quit")
  expect not screen_after("d").contains("w wait")
}

test "on every screen and terminal, each word is easy to read and no snow has a run's color" {
  set_time_limit(120s)
  model = each(Model.all)
  var game = Game.new(12, palette: model.palette)
  for (typed, ticks, shows) in [
    ("?", 0, "page 1"),
    (right, 0, "page 2"),
    ("\r4c", 0, "CLOSED"),
    ("2dtttttttttttt", 0, "crumbles"),
    ("7dttb", 0, "Nothing moved"),
    ("3b", 3, "Cornice Bowl lets go!"),
    ("\r", 0, "Your charge brought down"),
    ("\rdtttttttttttt", 0, "Similar slopes"),
    ("\rC2o8o", 0, "DEBRIS"),
    ("s", 0, "9:00"),
    ("", 6, "10:00"),
    ("", 6, "11:00"),
    ("", 6, "12:00"),
    ("", 6, "13:00"),
    ("", 6, "14:00"),
    ("", 6, "!2 Icebox"),
    ("", 6, "16:00"),
    ("\r", 0, "The layer that failed"),
    ("q", 0, "won't be saved"),
  ] {
    _ = game.press(typed)
    expect game.watch(ticks).contains(shows)
    expect model.faults(game.frame()) == []
  }

  _ = game.press("n\r\r\rO")
  expect game.play_out().contains("Your career is over")
  expect model.faults(game.frame()) == []
}

test "no keys lead to a word that's hard to read, or to snow with a run's color" (
  seed: Int,
  morning: Morning,
  choices: Keystrokes,
  model: Model,
) {
  set_time_limit(120s)
  var game = Game.new(seed, palette: model.palette)
  game.close_until(calendar.date(morning))
  _ = game.press("")
  for choice in choices {
    game.send_any_key(choice)
    expect model.faults(game.frame()) == []
    if game.session.has_quit() { break }
  }
}
