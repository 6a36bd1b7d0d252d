// Firing a charge, and what it leaves on the map and in a pit.
import ../mountain { Slope }
import ../playback
import ./game { Game, news, read_reports }

test "a charge's slide plays and lies still, and Enter brings its report and then the same dawn" {
  var game = Game.new(12)
  screen = game.press("C2ob")
  expect screen.contains("Icebox lets go!")
    and screen.contains("░")
    and screen.contains("Enter skip")
  still = game.watch(playback.last_slide_tick)
  expect still.contains("Icebox lets go!") and still.contains("Enter carry on")
  expect still.contains("▒") and not still.contains("░") and game.watch(100) == still

  report = game.press("\r")
  expect report.contains("The sugar grown by frost on Dec 5-10.") and report.contains("56 cm")
  expect report.contains("Your charge brought down a small slide. It leaves no debris on the run.")
  expect game.watch(50) == report

  dawn = game.press("\r")
  expect dawn.contains("Mon Dec 14  1/63  pits left 3") and dawn.contains("strikes -----")
  expect game.state.season.charges_left() == 14
  expect game.press("s\r")
    .contains("No more slides today. The runs took $2,000, and closures cost $18,000.")
}

test "one Enter brings a charge's report, early or late, and it takes another to leave it" {
  delay = each(1, playback.last_slide_tick * 100, 1000, 2100, 2150, 10_000)
  var game = Game.new(12)
  _ = game.press("2b")
  _ = game.watch((delay - 1) / 100)

  // If a tick is due now, it comes together with the key, as it does after a stall.
  game.session.advance(Duration.from_ms((delay - 1) % 100 + 1))
  report = game.press("\r")
  expect report.contains("The sugar grown by frost on Dec 5-10.") and report.contains("56 cm")
  expect game.watch(50) == report
  dawn = game.press("\r")
  expect dawn.contains("Mon Dec 14  1/63  pits left 3") and dawn.contains("s start")
}

test "Enter skips a charge's slide but not its report, and no other key gets past either" {
  var game = Game.new(12)
  expect game.press("2b" + "6bdtCs").contains("Icebox lets go!")
  expect game.press("?").contains("MORNING SKI PATROL")
    and game.watch(50).contains("MORNING SKI PATROL")
  expect game.press("\r").contains("Icebox lets go!")
  expect game.press("\r" + "6bdtCs").contains("Icebox at dawn")
  screen = game.press("\r")
  expect screen.contains("▶2 Icebox")
    and screen.contains("pits left 3")
    and not screen.contains("CLOSED")
}

test "a charge that moves nothing is spent, and leaves the pit as it was" {
  var game = Game.new(8)
  pit = game.press("8dttttttt")
  expect pit.contains("POP 7") and pit.contains("A small slide is a long shot.")
  screen = game.press("b")
  expect screen.contains("Nothing moved on Gale Ridge. That's no all-clear.")
    and screen.contains("Pit on Gale Ridge")
  expect game.state.season.charges_left() == 14 and game.press("\r").contains("open   POP 7")
  again = game.press("d")
  expect again.contains("A small slide is a long shot.") and again.contains("pits left 2")
}

test "a charge is refused with the reason, and a replayed winter has all 15 again" {
  var game = Game.new(12)
  expect game.press("7b").contains("Nothing moved on Last Light.")
  expect game.press("b").contains("You've already fired on this slope this morning.")
  report = game.press("6b\r")
  expect report.contains("POP 6") and report.contains("45 cm")
  expect game.press("\r9b").contains("no time for another charge")
  expect game.state.season.charges_left() == 13

  for date in 15..=20 {
    game.close_until("Dec {date}")
    _ = game.press("1b\r\r2b\r\r")
  }

  game.close_until("Dec 21")
  expect game.state.season.charges_left() == 1
  expect game.press("1b\r\r2b").contains("You've fired all of this winter's charges.")
  game.close_until("Dec 22")
  expect game.press("b").contains("You've fired all of this winter's charges.")

  _ = game.play_out()
  _ = game.press("r")
  expect game.state.season.charges_left() == 15
}

test "at dawn, the map and the pit say how many charges are left" {
  var game = Game.new(12)
  expect game.press("").contains("charges left") and game.press("").contains("2 today, 15 total")
  expect game.press("7db").contains("charges left 1 today, 14 total")
  expect game.press("6b\r\r").contains("0 today, 13 total")
  expect not game.press("Cs").contains("charges left")
  _ = read_reports(edit game.state)
  expect game.press("").contains("2 today, 13 total")
}

// Returns the line on a slope's sign that says what a charge did there.
fn charge_line(screen: Str, slope: Slope) -> Text? {
  lines = screen.lines()
  name = "{slope.number()} {slope.title}"
  row = try lines.find_where(line => line.contains(name))
  start = lines[row].cut_text(name).0.char_count() - 1
  for line in [lines[row + 2], lines[row - 1]] {
    words = line.pad_end(start + 15).char_list()[start..start + 15].map(char => "{char}").join("")
    if words.contains("fired: ") { return Text(words.trim()) }
  }

  none
}

test "until the next dawn, the signs say where a charge was fired and whether it slid" {
  var game = Game.new(12)
  for typed in ["7b6b\r\r", "Cs", "\r"] {
    screen = game.press(typed)
    expect charge_line(screen, :last_light) == "fired: no slide"
    expect charge_line(screen, :solarium) == "fired: slid" and screen.count("fired") == 2
    expect screen.contains("▒")
  }

  _ = read_reports(edit game.state)
  expect not game.press("").contains("fired") and not game.press("").contains("▒")
}

test "a charge's line hides no sign, and no sign hides it or the charges that are left" {
  size = each((80, 24), (80, 25), (81, 28), (100, 30), (200, 60))
  for slope in Slope.all {
    var game = Game.new(12, size)
    screen = game.press("{slope.number()}b\r\r")
    expect charge_line(screen, slope) is not none and screen.contains("1 today, 14 total")
    expect screen.contains("charges left") and screen.count(" open ") + screen.count("DEBRIS") >= 9
    expect Slope.all.all(other => screen.contains("{other.number()} {other.title}"))
  }
}

test "debris shows on the sign, and no key opens its run until the next dawn" {
  var game = Game.new(20)
  report = game.press("3b\r")
  expect report.contains("sugar grown by frost on Dec 2-8") and report.contains("▶ 60")
  expect report.contains(
    "Your charge brought down a large slide. Its debris closes the run for today."
  )
  for typed in ["\ro", "O"] {
    screen = game.press(typed)
    expect screen.contains("DEBRIS")
      and screen.contains("Debris closes Cornice Bowl today. Next dawn: open.")
  }

  closes = each(false, true)
  if closes { expect game.press("c").contains("Next dawn: closed.") }
  evening = game.press("s\r")
  expect evening.contains("The runs took $16,000, and closures cost $4,000.")
    and evening.contains("strikes -----")
  _ = read_reports(edit game.state)
  dawn = game.press("")
  expect dawn.contains("Dec 15")
    and not dawn.contains("DEBRIS")
    and dawn.contains("CLOSED") == closes
}

test "a charge takes the pit's reading off the sign, and a new pit shows what's left" {
  var game = Game.new(12)
  first = game.press("2dtttt")
  expect first.contains("138 cm to the ground")
    and first.contains("POP 4")
    and not first.contains("Similar slopes")

  screen = game.press("b\r\r")
  expect screen.count("POP 4") == 1
    and screen.lines()[22].contains("before charge: POP 4  slid Dec 14")
  expect screen.contains("pits left 2")

  second = game.press("d" + "t".repeat(12))
  expect second.contains("76 cm to the ground") and second.contains("pits left 1")
  expect second.contains("Nothing pops.")
    and second.contains("Similar slopes may still have the sugar of Dec")
  expect game.press("\r").contains("open   solid")
    and game.press("").contains("before charge: POP 4")
  expect not game.press("3d").contains("Similar slopes")
}

test "a pit that a charge took can't be dug again without one to spare" {
  var game = Game.new(12)
  expect game.press("1d3d2db\r\rd").contains("no time for another pit")
}

test "the line under the map has room for a pit from before a charge, on later days too" {
  var game = Game.new(20)
  expect game.press("3db\r\r").contains("steep, $4,000  before charge: held 0  slid Dec 14")
  _ = game.press("Cs")
  _ = read_reports(edit game.state)
  expect game.press("").contains("steep, $4,000  Dec 14 pre-charge held 0  slid Dec 14")
  expect not game.press("d").contains("Similar slopes")
}

// The part of the map that has Raven Chute's slide, on the left, and Cornice Bowl's.
fn north_of_summit(screen: Str) -> List<Text> {
  screen.lines()[7..11].map(line => line.char_list()[21..36].map(char => "{char}").join(""))
}

test "a charge's slide covers its run's crosses until its report, and then lies under them" {
  var game = Game.new(12)
  _ = game.press("3b\r\r1b")
  at_rest = game.watch(playback.last_slide_tick)
  expect north_of_summit(at_rest) == [
    "▒▒▒▒▒       ▒▒▒",
    " ▒▒▒▒      ▒×××",
    "   ▒▒     ×××▒▒",
    "    ▒  ××××▒   ",
  ]
  expect at_rest.contains("▶1 Raven Chute") and at_rest.contains("0 today, 13 total")

  expect north_of_summit(game.press("\r\r")) == [
    "▒▒×▒▒       ▒▒▒",
    " ▒×××      ▒×××",
    "   ▒×     ×××▒▒",
    "    ×  ××××▒   ",
  ]
}

test "debris can close two runs at once, and the evening counts only the day's own slides" {
  var game = Game.new(12)
  expect news(game.press("3b\r\r1b\r\rO"))
    == "Debris closes Raven Chute and Cornice Bowl today. Next dawn: open."
  evening = game.press("s\r")
  expect news(evening) == "2 more slides today. The runs took $9,000, and closures cost $7,000."
  expect evening.contains("strikes XXX--")
}
