// Whether the layout fits. What each screen says is tested in screen_tests/.
import ./calendar
import ./screen_tests/game { Game, down, right }

test "the header has room for everything late in the season" {
  var game = Game.new(3)
  _ = game.press("C8o7o6o9o")
  while game.state.season.day < calendar.closing_day { _ = game.press("s\r\r\r\r\r") }
  header = game.press("").lines()[0]
  expect header.contains("Sun Feb 14  63/63  pits left 3  busy   ") and header.contains("need 60%")
}

test "every screen can be drawn in a tiny terminal and in a huge one" {
  size = each((0, 0), (1, 1), (20, 4), (29, 5), (40, 12), (300, 90))
  var game = Game.new(12, size), in_16_colors = Game.new(12, size, :ansi16)
  for typed in [
    "?",
    right,
    "\r",
    "6b",
    "\r",
    "\r",
    "2d",
    "tttt",
    down,
    "\rs",
    "\r",
    "\r",
    "q",
    "n",
  ] {
    expect game.press(typed) == in_16_colors.press(typed)
  }

  _ = game.play_out()
  expect game.state.season.is_career_over()
}

test "each page of the handbook fits 80 by 24" {
  expect paint.height(handbook.text(each(handbook.Page.all)), page_width) <= 21
}
