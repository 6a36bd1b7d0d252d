// A slide's report, and its clues.
import ../paint
import ../playback
import ../report_page
import ./game { Game, first_slide_day, news, quiet_start, read_reports, report_text, whole_pit }

test "a slide's report shows the layer that failed, and the player's own pits" {
  var game = Game.new(12)
  screen = game.press("3d" + "t".repeat(12) + "1dtt\r4cs\r\r")
  expect screen.contains("Icebox at dawn") and screen.contains("▶ 56 ^^^^^^^^^^   sugar     POP 4")
  expect screen.contains("The sugar grown by frost on Dec 5-10.")
  expect screen.contains("46 cm of snow") and screen.contains("A pit here would have shown POP 4.")
  expect screen.contains("Your Cornice Bowl pit today broke")
    and screen.contains("stopped at 2 taps")
  expect screen.contains("A small slide on an open run: 1 strike")
  expect game.press("\r").contains("Dec 15")
}

test "a slide on a closed run is reported too, and costs no strike" {
  var game = first_slide_day(quiet_start, "C")
  slid = copy game.state.season.slides[0]
  expect game.watch(playback.last_tick - 1).contains("lets go, behind your closure.")
  screen = game.press("\r\r")
  expect screen.contains("{slid.slope.title} at dawn") and screen.contains("The layer that failed")
  expect screen.contains("nobody under it. Good call.") and screen.contains("strikes -----")
}

test "a report doesn't suggest the pit that the player did dig" {
  var game = Game.new(12)
  screen = game.press("2dtttt\rC2os\r\r")
  expect screen.contains("Your Icebox pit today broke") and not screen.contains("would have shown")
}

test "a report quotes a pit's warning, and not a harmless break on snow of the same dates" {
  var game = Game.new(208, (120, 24))
  game.close_until("Feb 3")
  expect game.press("5" + whole_pit + "d").contains("crust     Jan 27-28     POP 5")
  game.close_until("Feb 4")
  expect game.report_on(:solarium).contains("pit on Feb 3 broke on this layer: POP 5.")
}

test "a report doesn't lose the one pit that warned behind newer ones that said nothing" {
  var game = Game.new(260, (120, 24))
  for (date, slopes) in [("Jan 19", "6"), ("Jan 20", "57"), ("Jan 21", "5")] {
    game.close_until(date)
    for digit in slopes.chars { _ = game.press("{digit}{whole_pit}") }
  }

  screen = game.report_on(:solarium)
  expect screen.contains("Your Solarium pit on Jan 19 crumbled on this layer at tap 3.")
}

test "a report allows for the wind, when powder dates from a day with no snowfall" {
  var game = Game.new(5, (120, 24))
  game.close_until("Jan 24")
  expect game.press("").contains("Jan 21 cloud")
  expect game.report_on(:gale_ridge).contains("The powder that fell or blew in on Jan 21.")
}

test "every slide gets a report, and all of it fits the screen" {
  set_time_limit(120s)
  seed = each(0..4)
  var game = Game.new(seed), reports = 0

  // The cheap runs stay open, so that the slides are of both kinds and the season is a long one.
  _ = game.press("C6o7o9o")
  while not game.state.season.is_over() {
    _ = game.press("1dtttttttttttt3dtt2dtttttttt\rs\r")
    for slid in copy game.state.season.slides {
      screen = game.press("\r")
      expect screen.contains("{slid.slope.title} at dawn")
      expect screen.lines().any(line => {
        line.starts_with("▶")
          and line.contains("{slid.layer().grain.title}")
          and line.contains("POP")
      })

      text = report_page.report(game.state.season, slid)
      expect paint.height(text, 42) <= 21
      reports += 1
    }

    _ = game.press("\r")
  }

  expect reports > 0
}

test "a charge's report gives the pit that it took as a clue" {
  var game = Game.new(12)
  report = report_text(game.press("2dttttb\r"))
  expect report.contains("Your Icebox pit today, before the charge, broke on this layer: POP 4.")
  expect not report.contains("It slid") and not report.contains("would have shown")
}

test "a report keeps the morning's own pit, when three of yesterday's warned" {
  var game = Game.new(3)
  _ = game.press("1{whole_pit}3{whole_pit}9{whole_pit}")
  game.close_until("Dec 15")
  expect report_text(game.press("2dttb\r")).ends_with(
    "• Your Raven Chute pit on Dec 14 broke on this layer: POP 4. "
      + "• Your Cornice Bowl pit on Dec 14 broke on this layer: POP 3. "
      + "• Your Icebox pit today, before the charge, had this layer, but you stopped at 2 taps."
  )
  expect game.press("").contains("A pit here would have shown POP 5.")
  expect not game.press("").contains("Your Owl Woods")
}

test "a charge's slide is a clue to a slide on another slope that day" {
  var game = Game.new(8)
  expect report_text(game.press("C1ob\r")).contains("had 59 cm on top")
  expect not game.press("\r").contains("DEBRIS")
  report = game.report_on(:cornice_bowl)
  expect report.contains("nobody under it") and game.state.season.earned_today() == 3000
  expect report.contains("sugar grown by frost on Dec 2-7")
    and report.contains("It slid on Raven Chute today.")
}

test "a deeper layer can slide after a charge, with its own report and strikes" {
  var game = Game.new(84)
  first = report_text(game.press("C1ob\r"))
  expect first.contains("sugar grown by frost on Dec 12-13") and first.contains("had 34 cm on top")

  pit = game.press("\rdtttt")
  expect pit.contains("88 cm to the ground") and pit.contains("POP 4 on sugar, 27 cm down.")
  expect pit.contains("sugar     Dec 2-7       POP 4")
  left_by_charge = copy game.state.pit().column
  _ = game.press("\r")

  screen = game.report_on(:raven_chute)
  expect screen.contains("Raven Chute after the charge") and screen.contains("▶ 27")
  expect screen.contains("sugar grown by frost on Dec 2-7")
    and screen.contains("on an open run: 1 strike")
  expect report_text(screen)
    .contains("Your charge here brought down 34 cm on sugar, and left 88 cm.")
  expect game.state.season.income == 0 and game.state.season.strikes == 1

  slid = copy game.state.season.slide_on(:raven_chute) else panic("it has slid")
  expect slid.column == left_by_charge
  _ = read_reports(edit game.state)
  _ = game.press("1d")
  now = game.state.season
  expect game.state.pit().column
    == slid.snow_left().weathered(now.day, now.log()[now.day].on(:raven_chute))
}

test "a slide above a charge's debris isn't credited to the player, however the run is set" {
  var game = Game.new(624)
  _ = game.press("Cs")
  expect news(game.watch(playback.last_tick - 1)) == "Raven Chute lets go, behind your closure."
  expect news(game.press("\r\r")).ends_with("and nobody under it. Good call.")

  _ = read_reports(edit game.state)
  expect game.press("8{each("o", "c")}b\r\rs").contains("DEBRIS")
  expect news(game.watch(playback.last_tick - 1)) == "Gale Ridge lets go again, above the debris."
  screen = game.press("\r\r")
  expect report_text(screen).contains("The crust left by sun or rain on Nov 26.")
  expect news(screen) == "A small slide, on a run that debris had closed."
  expect screen.contains("Dec 15") and screen.contains("strikes -----")
}

test "a slide after a charge that moved nothing is on the dawn's snow, and costs its strike" {
  var game = Game.new(220)
  expect game.press("C8ob").contains("Nothing moved on Gale Ridge.")
  screen = game.press("s\r\r\r")
  expect screen.contains("Gale Ridge at dawn") and not screen.contains("after the charge")
  expect report_text(screen).contains("Your charge here at dawn moved nothing.")
  expect report_text(screen).contains("A pit here would have shown POP 7.")
  expect news(screen).contains("on an open run: 1 strike,") and screen.contains("strikes X----")
}
