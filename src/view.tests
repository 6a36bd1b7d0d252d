import ./calendar
import ./mountain { Slope }
import ./slide { Slide }
import ./terminals { Model }
import ./screen_tests/game {
  Game, Keystrokes, Morning, down, left, news, quiet_start, read_reports, right, screen_after,
  whole_pit,
}

test "the handbook fits the screen, and holds up the day" {
  var game = Game.new(quiet_start)
  screen = game.press("s?")
  expect screen.contains("MORNING SKI PATROL") and screen.contains("only for play.")
  expect game.watch(20).contains("9:00") and game.press("\r").contains("Weather log")
}

test "the handbook's taps are the ones that the slopes get" {
  now = App.new(quiet_start).season
  expect [Slope.owl_woods, :icebox, :raven_chute].map(slope => now.worst_jolt(slope)) == [5, 6, 7]
}

test "q asks first, if there's a season to lose" {
  var game = Game.new(quiet_start)
  expect game.press("s\r\rq").contains("won't be saved") and not game.session.has_quit()
  expect game.press("n").contains(" 2/63") and not game.session.has_quit()
  _ = game.press("qy")
  expect game.session.has_quit()
}

test "the header has room for everything late in the season" {
  var game = Game.new(3)
  _ = game.press("C8o7o6o9o")
  while game.state.season.day < calendar.closing_day { _ = game.press("s\r\r\r\r\r") }
  header = game.press("").lines()[0]
  expect header.contains("Sun Feb 14  63/63  pits left 3  busy   ") and header.contains("need 60%")
}

type Extent = Int where 0 <= it <= 130

test "no keys break the game, on a screen of any size" (
  seed: Int,
  choices: Keystrokes,
  columns: Extent,
  rows: Extent,
) {
  var game = Game.new(seed, (columns, rows / 3))
  _ = game.press("")
  for choice in choices {
    game.send_any_key(choice)
    _ = game.watch(Int(choice % 2))
    if game.session.has_quit() { break }

    // Decisions and charges are offered only at dawn.
    expect (game.state.screen is :map | :pit(_) | :blast(_) | :blast_report)
      == (game.state.season.phase is :dawn)
  }
}

test "every screen can be drawn in a tiny terminal and in a huge one" {
  size = each((0, 0), (1, 1), (20, 4), (29, 5), (40, 12), (300, 90))
  var game = Game.new(12, size), in_16_colors = Game.new(12, size, :ansi16)
  for typed in [
    "?",
    right,
    "\r",
    "6b",
    "\r",
    "\r",
    "2d",
    "tttt",
    down,
    "\rs",
    "\r",
    "\r",
    "q",
    "n",
  ] {
    expect game.press(typed) == in_16_colors.press(typed)
  }

  _ = game.play_out()
  expect game.state.season.is_career_over()
}

test "b does nothing in the handbook, the day, the evening, a report or the verdict" {
  var game = Game.new(12)
  for (typed, shows) in [
    ("2?", "MORNING SKI"),
    ("\rs", "9:00"),
    ("\r", "16:00"),
    ("\r", "The clues"),
  ] {
    screen = game.press(typed)
    expect screen.contains(shows) and game.press("b") == screen
  }

  verdict = game.play_out()
  expect game.press("b") == verdict and game.state.season.charges_fired == 0
}

test "the key hints name the charge, and all of them fit" {
  expect screen_after("").contains("b charge") and screen_after("").contains("q quit")
  expect screen_after("d").contains("b charge") and screen_after("d").contains("Enter map")
}

test "the handbook explains charges, and all of it fits" {
  expect screen_after("?" + right).contains("15 a winter, 2 a morning, 1 to a slope")
  expect screen_after("?" + right).contains("stays on the map until Enter brings its report")
  expect paint.height(handbook.text(each(handbook.Page.all)), page_width) <= 21
}

test "the handbook explains waiting, and the log's arrows, which the hints leave out" {
  page = screen_after("?" + right).words().list().join(" ")
  expect page.contains("Press w on the map to wait.") and page.contains("at most 7 days")
  expect page.contains("rain, 7 cm of snow or more, or a wind over 25")
  expect page.contains("A day with a slide, on a closed run too, is the wait's last.")
  expect page.contains("↑ and ↓ scroll")
}

test "the arrows turn the handbook's pages, and Enter leaves it from either" {
  var game = Game.new(quiet_start)
  dawn = game.press("")
  first = game.press("?")
  expect first.contains("page 1 of 2") and first.contains("→ next page")
  expect game.press(left) == first
  second = game.press(right)
  expect second.contains("page 2 of 2") and second.contains("← first page")
  expect game.press(right) == second and game.press(left) == first
  expect game.press(right + "\r") == dawn and game.press("?") == first
}

test "a blank line parts the handbook's paragraphs" {
  (typed, opening) = each(("?", "A POP is"), ("?", "Closed runs"), ("?" + right, "Press b"))
  lines = screen_after(typed).lines()
  row = lines.find_where(line => line.trim().starts_with(opening)) else panic("it should be there")
  expect lines[row - 1].is_blank()
}

test "w lands on the map when the weather turns, or after seven days, and sums up the days" {
  (seed, header, entry, days, took) = each(
    (38, "Dec 19  6/63", "Dec 19 snow 6 ", "5 days", "$100,000"),
    (6, "Dec 17  4/63", "Dec 16 snow 6 ", "3 days", "$60,000"),
    (107, "Dec 15  2/63", "Dec 15 rain 6 ", "1 day", "$20,000"),
    (93, "Dec 21  8/63", "Dec 21 ", "7 days", "$180,000"),
  )
  var game = Game.new(seed)
  screen = game.press("w")
  expect screen.contains("{header}  pits left 3") and screen.contains("2 today, 15 total")
  expect screen.contains(entry) and screen.contains("▶1 Raven Chute")
  expect news(screen) == "Waited {days}. The runs took {took}, and closures cost $0."
  expect game.watch(50) == screen
}

test "a wait keeps the closures, the chosen slope and today's pit, and sums up until the next key" {
  var game = Game.new(232)
  screen = game.press("2{whole_pit}3c2w")
  expect screen.contains("Dec 17  4/63") and screen.contains("Dec 17 snow 7 ")
  expect news(screen) == "Waited 3 days. The runs took $48,000, and closures cost $12,000."
  expect screen.count("CLOSED") == 1 and not game.state.season.is_open(:cornice_bowl)
  expect screen.contains("▶2 Icebox")
  line = news(game.press("2"))
  expect line.starts_with("Icebox") and line.contains("dug Dec 14: POP 11")
}

test "today's own wind doesn't hold a wait up, and today's debris closes its run for one day" {
  var game = Game.new(20)
  expect game.press("3b\r\r").contains("DEBRIS") and game.state.season.log().last()?.wind == 65
  screen = game.press("w")
  expect screen.contains("Dec 17  4/63") and screen.contains("2 today, 14 total")
  expect news(screen) == "Waited 3 days. The runs took $56,000, and closures cost $4,000."
  expect not screen.contains("DEBRIS") and not screen.contains("CLOSED")
}

test "after a wait, the log shows its newest entry" {
  var game = Game.new(38)
  expect game.press(down.repeat(5) + "w").lines()[3].contains("Dec 19 snow 6 ")
}

test "a wait that plays the last day goes to the verdict" {
  var game = Game.new(232)
  game.close_until("Feb 12")
  screen = game.press("w")
  expect screen.contains("63 of 63") and screen.contains("$0, or 0% of $1,800,000")
  expect screen.contains("Closures  567") and not screen.contains("Waited")
}

test "w does nothing in a pit, the handbook, a charge's slide, the day, the evening or a report" {
  var game = Game.new(12)
  for (typed, shows) in [
    ("2d", "Pit on Icebox"),
    ("\r?", "MORNING SKI"),
    ("\r6b", "Solarium lets go!"),
    ("\r", "Your charge"),
    ("\rs", "9:00"),
    ("\r", "16:00"),
    ("\r", "The clues"),
    ("q", "won't be saved"),
  ] {
    screen = game.press(typed)
    expect screen.contains(shows) and game.press("w") == screen
  }
}

test "w does nothing at the verdict" {
  var game = Game.new(12)
  verdict = game.play_out()
  expect game.press("w") == verdict
}

test "the key hints name the wait, on the map alone" {
  expect screen_after("").contains("s start  w wait  ? help  q quit")
  expect not screen_after("d").contains("w wait")
}

test "a wait's report stays until Enter, and its summary comes only once" {
  var game = Game.new(0)
  first = game.press("w")
  expect first.contains("Mon Dec 14") and first.contains("Larch Glades at dawn")
  expect first.contains("The layer that failed") and first.contains("The clues")
  expect game.press("w") == first and game.watch(50) == first

  dawn = game.press("\r")
  expect dawn.contains("Dec 15  2/63  pits left 3") and dawn.contains("strikes X----")
  expect news(dawn) == "Waited 1 day. The runs took $18,000, and closures cost $0."
  expect game.watch(50) == dawn

  // That wait is over, so the next day is played by itself.
  _ = game.press("Cs")
  _ = read_reports(edit game.state)
  expect game.press("").contains("Dec 16  3/63") and not game.press("").contains("Waited")
}

test "a day with a slide is a wait's last, and its reports lead to the next dawn" {
  (seed, typed, slid_on, slopes, dawn, strikes, days, took, cost) = each(
    (57, "w", "Dec 14", "Larch Glades,Solarium", "Dec 15", "XXX--", "1 day", "$17,000", "$0"),
    (90, "w", "Dec 15", "Icebox", "Dec 16", "X----", "2 days", "$38,000", "$0"),
    (87, "Cw", "Dec 15", "Cornice Bowl", "Dec 16", "-----", "2 days", "$0", "$40,000"),
  )
  var game = Game.new(seed)
  var screen = game.press(typed)
  for slope in slopes.split(',') {
    expect screen.lines()[0].contains(slid_on) and screen.contains("{slope} at dawn")
    screen = game.press("\r")
  }

  header = screen.lines()[0]
  expect header.contains(dawn) and header.contains("pits left 3") and header.ends_with(strikes)
  expect news(screen) == "Waited {days}. The runs took {took}, and closures cost {cost}."
}

test "a wait reports a slide on a closed run too" {
  var game = Game.new(8)
  report = game.press("Cw")
  expect report.contains("Cornice Bowl at dawn") and report.contains("nobody under it")
}

test "a wait that ends the career shows its report, and then the verdict" {
  var game = Game.new(57)
  expect game.press("w\r\r").contains("strikes XXX--")
  expect game.press("w").contains("Sunrise Face at dawn")

  verdict = game.press("\r")
  expect verdict.contains("Your career is over") and verdict.contains("2 of 63")
  expect not verdict.contains("Waited")
  _ = game.press("rCs")
  _ = read_reports(edit game.state)
  expect game.press("").contains("Dec 15  2/63")
}

// The slow model of a wait, written from the handbook and apart from `waiting`. It plays a day at a
// time, and returns the reports and the summary.
fn App.wait_by_hand(edit self) -> (List<Slide>, Text) {
  var reported = List<Slide>(), days = 0, cost = 0
  income = @season.income
  loop {
    cost += Slope.all.sum(slope => if @season.is_open(slope) { 0 } else { @season.takings(slope) })
    @start_lifts()
    reported.append(read_reports(edit self))
    days += 1
    if @screen is :ending { return (reported, "") }
    if not reported.is_empty() { break }

    entry = @season.log()[@season.day]
    is_rain = entry.snowfall > 0 and entry.temperature >= 1
    if is_rain or entry.snowfall >= 7 or entry.wind > 25 or days == 7 { break }
  }

  took = @season.income - income
  (
    reported,
    "Waited {days} {if days == 1 { "day" } else { "days" }}. "
      + "The runs took ${took.with_commas()}, and closures cost ${cost.with_commas()}.",
  )
}

test "from any morning, each wait matches playing its days one at a time" (
  seed: Int,
  morning: Morning,
  open: List<Slope>,
  dug: Slope,
  fired_on: Slope?,
) {
  var game = Game.new(seed)
  game.close_until(calendar.date(morning))
  edit state = game.state
  for slope in open {
    state.select(slope)
    state.set_open(true)
  }

  if fired_on is some(slope) {
    state.select(slope)
    state.fire()
    _ = read_reports(edit state)
  }

  state.select(dug)
  state.dig()
  state.leave_pit()
  while state.screen is not :ending {
    state.clear_notice()
    var by_hand = copy state
    (reported, summary) = by_hand.wait_by_hand()
    state.wait()
    expect read_reports(edit state) == reported and state.notice == summary
    expect state.season == by_hand.season and state.screen == by_hand.screen
    expect state.selected == dug
  }
}

test "on every screen and terminal, each word is easy to read and no snow has a run's color" {
  set_time_limit(120s)
  model = each(Model.all)
  var game = Game.new(12, palette: model.palette)
  for (typed, ticks, shows) in [
    ("?", 0, "page 1"),
    (right, 0, "page 2"),
    ("\r4c", 0, "CLOSED"),
    ("2dtttttttttttt", 0, "crumbles"),
    ("7dttb", 0, "Nothing moved"),
    ("3b", 3, "Cornice Bowl lets go!"),
    ("\r", 0, "Your charge brought down"),
    ("\rdtttttttttttt", 0, "Similar slopes"),
    ("\rC2o8o", 0, "DEBRIS"),
    ("s", 0, "9:00"),
    ("", 6, "10:00"),
    ("", 6, "11:00"),
    ("", 6, "12:00"),
    ("", 6, "13:00"),
    ("", 6, "14:00"),
    ("", 6, "!2 Icebox"),
    ("", 6, "16:00"),
    ("\r", 0, "The layer that failed"),
    ("q", 0, "won't be saved"),
  ] {
    _ = game.press(typed)
    expect game.watch(ticks).contains(shows)
    expect model.faults(game.frame()) == []
  }

  _ = game.press("n\r\r\rO")
  expect game.play_out().contains("Your career is over")
  expect model.faults(game.frame()) == []
}

test "no keys lead to a word that's hard to read, or to snow with a run's color" (
  seed: Int,
  morning: Morning,
  choices: Keystrokes,
  model: Model,
) {
  set_time_limit(120s)
  var game = Game.new(seed, palette: model.palette)
  game.close_until(calendar.date(morning))
  _ = game.press("")
  for choice in choices {
    game.send_any_key(choice)
    expect model.faults(game.frame()) == []
    if game.session.has_quit() { break }
  }
}
