// The map at dawn: choosing slopes, setting runs, and the weather log.
import ../calendar
import ../mountain { Slope }
import ./game { Game, Morning, down, left, screen_after, up }

test "the map shows every run's whole name" {
  screen = screen_after("")
  expect screen.contains("Mon Dec 14  1/63")
  for slope in Slope.all { expect screen.contains("{slope.number()} {slope.title}") }
}

test "a digit or an arrow chooses a slope, and marks those like it" {
  screen = screen_after("6")
  expect screen.contains("▶6 Solarium") and screen.contains("S, 2,600 m, steep, $1,000")
  expect screen.contains("≈5") and screen.contains("≈7") and screen.count("≈") == 2
  expect screen_after(left).contains("▶9 Owl Woods")
}

test "runs open and close one at a time, or all together" {
  expect screen_after("2c3c").count("CLOSED") == 2
  expect screen_after("C4o").count("CLOSED") == 8
  expect screen_after("CO").count("CLOSED") == 0
}

test "the next morning keeps the closures, and remembers a slope's last pit" {
  screen = screen_after("2cdtt\rs\r\r")
  expect screen.count("CLOSED") == 1 and screen.contains("dug Dec 14: held 2")
}

test "the log ends at this morning, and scrolls back to the first day" {
  expect screen_after("").contains("Dec 13") and not screen_after("").contains("Dec 15")
  expect not screen_after("").contains("Nov 23")
  expect screen_after(down.repeat(99)).contains("Nov 23")
  expect screen_after(down + up + up) == screen_after("")
}

test "the log marks the days that made the layer under the cursor" {
  expect screen_after("2d").count("▌") == 1 and screen_after("2d").contains("▌Dec 13")
  sugar = screen_after("2d" + down.repeat(3))
  expect sugar.count("▌") == 7 and sugar.contains("▌Dec 3") and sugar.contains("▌Dec 9")
}

// The dates that the log marks, from the newest.
fn marked_dates(screen: Str) -> List<Text> {
  screen.lines().filter_map(line => line.cut_text("▌").1.map(entry => Text(entry[..6].trim())))
}

test "the log doesn't credit sugar to a snowfall that came between its frosts" {
  var game = Game.new(10)
  game.close_until("Feb 8")
  screen = game.press("9d")
  expect screen.contains("sugar     Feb 1-8")
  expect marked_dates(screen) == ["Feb 8", "Feb 3", "Feb 1"]
}

test "the log marks only days whose weather on that slope could make the layer" (
  seed: Int,
  morning: Morning,
  slope: Slope,
) {
  // The whole log fits on a screen this tall.
  var game = Game.new(seed, (80, 90))
  game.close_until(calendar.date(morning))
  now = copy game.state.season
  has_slid = now.all_slides.any(slid => slid.slope == slope)
  var screen = game.press("{slope.number()}d")
  for layer in game.state.pit().column.layers.reversed() {
    marked = marked_dates(screen)
    expect marked.first() == calendar.date(layer.last_day)
      and marked.last() == calendar.date(layer.first_day)
    for day, report in now.log() {
      if not marked.has(calendar.date(day)) { continue }
      got = report.on(slope)
      expect match layer.grain {
        :sugar => got.surface is :frosts
        :crust => got.surface is :melts
        :powder | :wind_slab => got.snow > 0 or got.drift > 0
        :settled => got.snow > 0 or got.drift > 0 or got.surface is not :unchanged
      }
    }

    // These grow by a cm a day, though a slide may have taken what some of those days left.
    if layer.grain is :sugar | :crust {
      expect marked.size == layer.depth or (has_slid and marked.size > layer.depth)
    }

    screen = game.press(down)
  }
}
