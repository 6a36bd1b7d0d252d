import ./calendar
import ./samples { close_every_run }

test "the weather turns with any rain, 7 cm of snow or a wind over 25" {
  expect not has_turned(Weather { snowfall: 6, wind: 25 })
  expect not has_turned(Weather { temperature: 3 })
  expect has_turned(Weather { snowfall: 1, temperature: 1 })
  expect has_turned(Weather { snowfall: 7 }) and has_turned(Weather { wind: 26 })
}

test "a wait ends at the first dawn whose weather has turned, or after seven days" {
  (seed, date, days, earned) = each(
    (38, "Dec 19", 5, 100_000),
    (6, "Dec 17", 3, 60_000),
    (107, "Dec 15", 1, 20_000),
    (93, "Dec 21", 7, 180_000),
  )
  var now = Season.new(seed)
  wait = play(edit now)
  expect now.phase is :dawn and calendar.date(now.day) == date
  expect wait == Wait { days, earned, forgone: 0 }
}

test "a wait stops short on the evening of a slide, whether or not its run was open" {
  var now = Season.new(8)
  now.set_open(:cornice_bowl, each(true, false))
  wait = play(edit now)
  expect now.phase is :evening and now.slide_on(:cornice_bowl) is not none and wait.days == 1
}

test "a wait stops short on the season's last evening" {
  var now = Season.new(232)
  close_every_run(edit now)
  while calendar.date(now.day) != "Feb 12" {
    now.start_lifts()
    now.sleep()
  }

  wait = play(edit now)
  expect now.is_over() and now.slides.is_empty()
  expect wait == Wait { days: 3, earned: 0, forgone: 100_000 }
}
