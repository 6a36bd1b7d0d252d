// The handbook's pages.
import ../app { App }
import ../mountain { Slope }
import ./game { Game, left, quiet_start, right, screen_after }

test "the handbook fits the screen, and holds up the day" {
  var game = Game.new(quiet_start)
  screen = game.press("s?")
  expect screen.contains("MORNING SKI PATROL") and screen.contains("only for play.")
  expect game.watch(20).contains("9:00") and game.press("\r").contains("Weather log")
}

test "the arrows turn the handbook's pages, and Enter leaves it from either" {
  var game = Game.new(quiet_start)
  dawn = game.press("")
  first = game.press("?")
  expect first.contains("page 1 of 2") and first.contains("→ next page")
  expect game.press(left) == first
  second = game.press(right)
  expect second.contains("page 2 of 2") and second.contains("← first page")
  expect game.press(right) == second and game.press(left) == first
  expect game.press(right + "\r") == dawn and game.press("?") == first
}

test "the handbook's taps are the ones that the slopes get" {
  now = App.new(quiet_start).season
  expect [Slope.owl_woods, :icebox, :raven_chute].map(slope => now.worst_jolt(slope)) == [5, 6, 7]
}

test "the handbook explains charges" {
  expect screen_after("?" + right).contains("15 a winter, 2 a morning, 1 to a slope")
  expect screen_after("?" + right).contains("stays on the map until Enter brings its report")
}

test "the handbook explains waiting, and the log's arrows, which the hints leave out" {
  page = screen_after("?" + right).words().list().join(" ")
  expect page.contains("Press w on the map to wait.") and page.contains("at most 7 days")
  expect page.contains("rain, 7 cm of snow or more, or a wind over 25")
  expect page.contains("A day with a slide, on a closed run too, is the wait's last.")
  expect page.contains("↑ and ↓ scroll")
}

test "a blank line parts the handbook's paragraphs" {
  (typed, opening) = each(("?", "A POP is"), ("?", "Closed runs"), ("?" + right, "Press b"))
  lines = screen_after(typed).lines()
  row = lines.find_where(line => line.trim().starts_with(opening)) else panic("it should be there")
  expect lines[row - 1].is_blank()
}
