test "a west wind strips the west side and loads the east" {
  gale = Weather { wind: 65, wind_from: :west }
  expect gale.on(:gale_ridge).drift == -12
  expect gale.on(:larch_glades).drift == 23
  expect Weather { wind: drifting_wind }.on(:icebox).drift == 0
}

test "higher slopes get more snow" {
  storm = Weather { snowfall: 20 }
  expect storm.on(:icebox) == SlopeWeather { snow: 20 }
  expect storm.on(:raven_chute) == SlopeWeather { snow: 24 }
}

test "it can rain low down while it snows up high" {
  thaw = Weather { snowfall: 10, temperature: 1 }
  expect thaw.is_rain()
  expect thaw.on(:icebox) == SlopeWeather { rain: 10, surface: :melts }
  expect thaw.on(:raven_chute) == SlopeWeather { snow: 12 }
}

test "a clear sky melts the sunny side when it's mild, and frosts the shady side when it's cold" {
  mild = Weather { temperature: -4, is_clear: true }
  expect mild.on(:solarium).surface == :melts and mild.on(:icebox).surface == :unchanged

  cold = Weather { temperature: -12, is_clear: true }
  expect cold.on(:solarium).surface == :unchanged and cold.on(:icebox).surface == :frosts
  expect Weather { temperature: -12 }.on(:icebox).surface == :unchanged
}

test "a seed repeats its winter, and another seed doesn't" {
  expect winter(7) == winter(7) and winter(7) != winter(8)
}

test "every winter has a long frost before the lifts open" (seed: Int) {
  autumn = winter(seed)
  expect autumn[..calendar.opening_day].count(day => day.on(:icebox).surface is :frosts) >= 6
}

test "a storm follows that frost by the end of the first week" (seed: Int) {
  days = winter(seed)
  frost = days.find_where(day => day.is_clear and day.temperature <= -11) else panic("no frost")
  expect days[frost..calendar.opening_day + 7].count(day => day.snowfall >= 6) >= 2
}
