// How the screens look on real terminals.
import ../calendar
import ../terminals { Model }
import ./game { Game, Keystrokes, Morning, right }

test "on every screen and terminal, each word is easy to read and no snow has a run's color" {
  set_time_limit(120s)
  model = each(Model.all)
  var game = Game.new(12, palette: model.palette)
  for (typed, ticks, shows) in [
    ("?", 0, "page 1"),
    (right, 0, "page 2"),
    ("\r4c", 0, "CLOSED"),
    ("2dtttttttttttt", 0, "crumbles"),
    ("7dttb", 0, "Nothing moved"),
    ("3b", 3, "Cornice Bowl lets go!"),
    ("\r", 0, "Your charge brought down"),
    ("\rdtttttttttttt", 0, "Similar slopes"),
    ("\rC2o8o", 0, "DEBRIS"),
    ("s", 0, "9:00"),
    ("", 6, "10:00"),
    ("", 6, "11:00"),
    ("", 6, "12:00"),
    ("", 6, "13:00"),
    ("", 6, "14:00"),
    ("", 6, "!2 Icebox"),
    ("", 6, "16:00"),
    ("\r", 0, "The layer that failed"),
    ("q", 0, "won't be saved"),
  ] {
    _ = game.press(typed)
    expect game.watch(ticks).contains(shows)
    expect model.faults(game.frame()) == []
  }

  _ = game.press("n\r\r\rO")
  expect game.play_out().contains("Your career is over")
  expect model.faults(game.frame()) == []
}

test "no keys lead to a word that's hard to read, or to snow with a run's color" (
  seed: Int,
  morning: Morning,
  choices: Keystrokes,
  model: Model,
) {
  set_time_limit(120s)
  var game = Game.new(seed, palette: model.palette)
  game.close_until(calendar.date(morning))
  _ = game.press("")
  for choice in choices {
    game.send_any_key(choice)
    expect model.faults(game.frame()) == []
    if game.session.has_quit() { break }
  }
}
