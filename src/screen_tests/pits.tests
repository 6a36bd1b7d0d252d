// Digging and tapping, and what a pit is said to show.
import ../mountain { Slope }
import ./game { Game, quiet_start, read_reports, screen_after }

test "digging shows a column, and tapping fills the meter" {
  screen = screen_after("2dttt t")
  expect screen.contains("Pit on Icebox") and screen.contains("sugar     Dec 3-9")
  expect screen.contains("wrist ●●●●  elbow ●○○○") and screen.contains("pits left 2")
}

test "a pit's result goes on its sign, and the pit can be taken up again" {
  expect screen_after("2dttt\r").contains("open   held 3")
  expect screen_after("2dtttc\rd" + "t".repeat(20) + "\r").contains("CLOSED solid")
}

test "a fourth pit is refused, with the reason" {
  expect screen_after("1d2d3d4d").contains("no time for another pit")
  expect not screen_after("1d2d3d4d5").contains("no time for another pit")
}

test "a pop is named, and judged against its slope and the day" {
  var game = Game.new(7)
  expect not game.press("2dttttttt").contains("POP")
  expect game.press("t").contains("POP 8 on sugar, 53 cm down. Too stubborn to slide here today.")
}

test "a pit that has barely been tapped promises nothing, on a day when its run slides" {
  var game = Game.new(12)
  _ = game.press("2d")
  for _ in 0..3 {
    expect game.press("t").contains("Tap the column, and watch for a break.")
  }

  expect game.press("t").contains("POP 4 on sugar, 56 cm down. A small slide is a real risk.")
  expect game.press("\rs\r\r").contains("A small slide on an open run")
}

test "all season, the screen gives an all-clear exactly when the handbook would" {
  var game = Game.new(quiet_start), close_calls = 0
  game.state.set_all_open(false)
  while game.state.screen is not :ending {
    for (slope, last_tap) in [(Slope.owl_woods, 5), (Slope.icebox, 6), (Slope.raven_chute, 7)] {
      game.state.select(slope)
      game.state.dig()
      for _ in 0..12 { game.state.tap() }

      lines = game.press("").lines()
      is_busy = lines[0].contains("busy")
      pop = game.state.pit().first_pop()?.tap else 13
      is_clear =
        ["Too stubborn", "too loose", "won't slide"].any(words => lines[22].contains(words))
      expect is_clear == (pop > last_tap + (if is_busy { 1 } else { 0 }))
      if is_busy and pop == last_tap + 1 { close_calls += 1 }
    }

    game.state.start_lifts()
    _ = read_reports(edit game.state)
  }

  // On these mornings, only the crowd made the run unsafe.
  expect close_calls > 0
}

test "a deep crumble isn't called solid" {
  var game = Game.new(1)
  expect game.press("2d" + "t".repeat(12)).contains("A similar slope may have a slab.")
  expect game.press("\r").contains("open   loose")
}

test "a player who stops at the last tap that matters is warned about similar slopes" {
  var game = Game.new(0)
  expect game.press("5d" + "t".repeat(8)).contains("A similar slope may have a slab.")
  expect game.press("\r").contains("open   loose")
  expect game.press("s\r\r").contains("Larch Glades at dawn")
}
