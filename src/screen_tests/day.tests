// The day as it plays, and the season's verdict.
import ../playback
import ./game { Game, first_slide_day, news, quiet_start, read_reports }

test "the day unfolds by itself, and waits in the evening" {
  var game = Game.new(quiet_start)
  expect game.press("3cs").contains("9:00")
  noon = game.watch(21)
  expect noon.contains("12:30") and noon.contains("$8,000") and noon.contains("●")
  expect game.watch(60)
    .contains("No slides today. The runs took $16,000, and closures cost $4,000.")
  expect game.press("\r").contains("Tue Dec 15  2/63  pits left 3")
}

test "while the day plays, the line under the map says whether the lifts are turning" {
  (typed, line) = each(
    ("s", "The lifts are turning. Nothing to do now but watch."),
    ("Cs", "The lifts stand still, and the phone keeps ringing."),
  )
  var game = Game.new(quiet_start)
  expect news(game.press(typed)) == line and news(game.watch(playback.last_tick - 1)) == line
}

test "nothing can be dug, opened or closed once the lifts have started" {
  var game = Game.new(quiet_start)
  expect not game.press("sdC").contains("CLOSED") and game.state.season.pits().is_empty()
}

test "a slide isn't given away before it happens" {
  var game = first_slide_day(quiet_start)
  morning = game.press("")
  expect morning.contains("strikes -----") and not morning.contains("▒")
  afternoon = game.watch(playback.last_tick - 1)
  expect afternoon.contains("AVALANCHE")
    and afternoon.contains("strikes X")
    and afternoon.contains("▒")
}

test "opening everything ends the career, and the winter can be played again" {
  var game = Game.new(12)
  screen = game.play_out()
  expect screen.contains("Your career is over") and screen.contains("strikes XXXXX")
  expect game.press("r").contains(" 1/63") and game.state.season.seed == 12
}

test "closing everything lasts until spring, and ruins the area" {
  var game = Game.new(Int.max_value())
  _ = game.press("C")
  screen = game.play_out()
  expect screen.contains("Sun Feb 14") and screen.contains("can't pay its bills")
  expect screen.contains("$0 0%, need 60%") and screen.contains("Closures  567")
  expect game.press("n").contains(" 1/63") and game.state.season.seed != Int.max_value()
}

test "the verdict counts charges and their slides apart, up to the last morning's" {
  // In this winter, one of each morning's two charges brings its slope down.
  var game = Game.new(9)
  _ = game.press("7b\r\r6b\r\r")
  game.close_until("Feb 14")
  _ = game.press("1b\r\r2b\r\r")
  expect game.state.season.charge_slides().size == 1
  _ = game.press("s")
  now = copy game.state.season
  by_days = now.all_slides.size - 2
  screen = game.play_out()
  expect screen.contains("Charges   4 fired, which brought down 2 slides")
  expect screen.contains("0 on open runs, and {by_days} on closed ones")
    and screen.contains("Winter    9")
}

test "the verdict adds up the days played by hand and by waiting, with the last one's pit" {
  var game = Game.new(57)
  _ = game.press("1d2d6c9cs")
  _ = read_reports(edit game.state)
  expect game.press("").contains("Dec 15") and game.press("Ow").contains("The clues")
  expect game.press("\r").contains("Dec 16  3/63  pits left 3")
  expect game.press("w").contains("Dec 18  5/63  pits left 3")
  for typed in ["3d\rw", "\r", "\r"] { expect game.press(typed).contains("The clues") }

  verdict = game.press("\r")
  for line in [
    "Your career is over",
    "Days      5 of 63",
    "Income    $99,000, or 82% of $120,000",
    "Slides    5 on open runs, and 1 on closed ones",
    "Closures  2, of which 1 would have slid if open",
    "Pits      3 ",
  ] {
    expect verdict.contains(line)
  }
}

test "the README's first morning runs as it says" {
  var game = Game.new(12)
  expect game.press("?\r").contains("Mon Dec 14")
  expect not game.press("2dttt").contains("POP")
  expect news(game.press("t")) == "POP 4 on sugar, 56 cm down. A small slide is a real risk."
  expect game.press("c\r").contains("CLOSED POP 4")

  _ = game.press("s")
  evening = game.watch(playback.last_tick)
  expect evening.contains("16:00")
  expect news(evening) == "1 slide today. The runs took $16,000, and closures cost $2,000."

  report = game.press("\r")
  expect report.contains("Larch Glades at dawn") and report.contains("on an open run: 2 strikes")
  expect report.contains("A pit here would have shown POP 3.")
  expect game.press("\r").contains("Dec 15  2/63  pits left 3")
  _ = game.press("qy")
  expect game.session.has_quit()
}
