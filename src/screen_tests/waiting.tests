// Waiting for the weather to turn, with `w`.
import ../app { App }
import ../calendar
import ../mountain { Slope }
import ../slide { Slide }
import ./game { Game, Morning, down, news, read_reports, whole_pit }

test "w lands on the map when the weather turns, or after seven days, and sums up the days" {
  (seed, header, entry, days, took) = each(
    (38, "Dec 19  6/63", "Dec 19 snow 6 ", "5 days", "$100,000"),
    (6, "Dec 17  4/63", "Dec 16 snow 6 ", "3 days", "$60,000"),
    (107, "Dec 15  2/63", "Dec 15 rain 6 ", "1 day", "$20,000"),
    (93, "Dec 21  8/63", "Dec 21 ", "7 days", "$180,000"),
  )
  var game = Game.new(seed)
  screen = game.press("w")
  expect screen.contains("{header}  pits left 3") and screen.contains("2 today, 15 total")
  expect screen.contains(entry) and screen.contains("▶1 Raven Chute")
  expect news(screen) == "Waited {days}. The runs took {took}, and closures cost $0."
  expect game.watch(50) == screen
}

test "a wait keeps the closures, the chosen slope and today's pit, and sums up until the next key" {
  var game = Game.new(232)
  screen = game.press("2{whole_pit}3c2w")
  expect screen.contains("Dec 17  4/63") and screen.contains("Dec 17 snow 7 ")
  expect news(screen) == "Waited 3 days. The runs took $48,000, and closures cost $12,000."
  expect screen.count("CLOSED") == 1 and not game.state.season.is_open(:cornice_bowl)
  expect screen.contains("▶2 Icebox")
  line = news(game.press("2"))
  expect line.starts_with("Icebox") and line.contains("dug Dec 14: POP 11")
}

test "today's own wind doesn't hold a wait up, and today's debris closes its run for one day" {
  var game = Game.new(20)
  expect game.press("3b\r\r").contains("DEBRIS") and game.state.season.log().last()?.wind == 65
  screen = game.press("w")
  expect screen.contains("Dec 17  4/63") and screen.contains("2 today, 14 total")
  expect news(screen) == "Waited 3 days. The runs took $56,000, and closures cost $4,000."
  expect not screen.contains("DEBRIS") and not screen.contains("CLOSED")
}

test "after a wait, the log shows its newest entry" {
  var game = Game.new(38)
  expect game.press(down.repeat(5) + "w").lines()[3].contains("Dec 19 snow 6 ")
}

test "a wait that plays the last day goes to the verdict" {
  var game = Game.new(232)
  game.close_until("Feb 12")
  screen = game.press("w")
  expect screen.contains("63 of 63") and screen.contains("$0, or 0% of $1,800,000")
  expect screen.contains("Closures  567") and not screen.contains("Waited")
}

test "a wait's report stays until Enter, and its summary comes only once" {
  var game = Game.new(0)
  first = game.press("w")
  expect first.contains("Mon Dec 14") and first.contains("Larch Glades at dawn")
  expect first.contains("The layer that failed") and first.contains("The clues")
  expect game.press("w") == first and game.watch(50) == first

  dawn = game.press("\r")
  expect dawn.contains("Dec 15  2/63  pits left 3") and dawn.contains("strikes X----")
  expect news(dawn) == "Waited 1 day. The runs took $18,000, and closures cost $0."
  expect game.watch(50) == dawn

  // That wait is over, so the next day is played by itself.
  _ = game.press("Cs")
  _ = read_reports(edit game.state)
  expect game.press("").contains("Dec 16  3/63") and not game.press("").contains("Waited")
}

test "a day with a slide is a wait's last, and its reports lead to the next dawn" {
  (seed, typed, slid_on, slopes, dawn, strikes, days, took, cost) = each(
    (57, "w", "Dec 14", "Larch Glades,Solarium", "Dec 15", "XXX--", "1 day", "$17,000", "$0"),
    (90, "w", "Dec 15", "Icebox", "Dec 16", "X----", "2 days", "$38,000", "$0"),
    (87, "Cw", "Dec 15", "Cornice Bowl", "Dec 16", "-----", "2 days", "$0", "$40,000"),
  )
  var game = Game.new(seed)
  var screen = game.press(typed)
  for slope in slopes.split(',') {
    expect screen.lines()[0].contains(slid_on) and screen.contains("{slope} at dawn")
    screen = game.press("\r")
  }

  header = screen.lines()[0]
  expect header.contains(dawn) and header.contains("pits left 3") and header.ends_with(strikes)
  expect news(screen) == "Waited {days}. The runs took {took}, and closures cost {cost}."
}

test "a wait reports a slide on a closed run too" {
  var game = Game.new(8)
  report = game.press("Cw")
  expect report.contains("Cornice Bowl at dawn") and report.contains("nobody under it")
}

test "a wait that ends the career shows its report, and then the verdict" {
  var game = Game.new(57)
  expect game.press("w\r\r").contains("strikes XXX--")
  expect game.press("w").contains("Sunrise Face at dawn")

  verdict = game.press("\r")
  expect verdict.contains("Your career is over") and verdict.contains("2 of 63")
  expect not verdict.contains("Waited")
  _ = game.press("rCs")
  _ = read_reports(edit game.state)
  expect game.press("").contains("Dec 15  2/63")
}

// The slow model of a wait, written from the handbook and apart from `waiting`. It plays a day at a
// time, and returns the reports and the summary.
fn wait_by_hand(edit state: App) -> (List<Slide>, Text) {
  var reported = List<Slide>(), days = 0, cost = 0
  income = state.season.income
  loop {
    cost += Slope.all.sum(slope => if state.season.is_open(slope) {
      0
    } else {
      state.season.takings(slope)
    })

    state.start_lifts()
    reported.append(read_reports(edit state))
    days += 1
    if state.screen is :ending { return (reported, "") }
    if not reported.is_empty() { break }

    entry = state.season.log()[state.season.day]
    is_rain = entry.snowfall > 0 and entry.temperature >= 1
    if is_rain or entry.snowfall >= 7 or entry.wind > 25 or days == 7 { break }
  }

  took = state.season.income - income
  (
    reported,
    "Waited {days} {if days == 1 { "day" } else { "days" }}. "
      + "The runs took ${took.with_commas()}, and closures cost ${cost.with_commas()}.",
  )
}

test "from any morning, each wait matches playing its days one at a time" (
  seed: Int,
  morning: Morning,
  open: List<Slope>,
  dug: Slope,
  fired_on: Slope?,
) {
  var game = Game.new(seed)
  game.close_until(calendar.date(morning))
  edit state = game.state
  for slope in open {
    state.select(slope)
    state.set_open(true)
  }

  if fired_on is some(slope) {
    state.select(slope)
    state.fire()
    _ = read_reports(edit state)
  }

  state.select(dug)
  state.dig()
  state.leave_pit()
  while state.screen is not :ending {
    state.clear_notice()
    var by_hand = copy state
    (reported, summary) = wait_by_hand(edit by_hand)
    state.wait()
    expect read_reports(edit state) == reported and state.notice == summary
    expect state.season == by_hand.season and state.screen == by_hand.screen
    expect state.selected == dug
  }
}
