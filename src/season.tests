test "the log stops at this morning" {
  season = Season.new(1)
  expect season.log() == weather.winter(1)[..calendar.opening_day + 1]
}

test "there's time for three pits, and going back to one is free" {
  var season = Season.new(1)
  expect season.dig(:icebox) and season.dig(:icebox) and season.pits_left() == 2
  expect season.dig(:solarium) and season.dig(:owl_woods) and season.pits_left() == 0
  expect not season.dig(:gale_ridge) and season.pit_on(:gale_ridge) is none
  expect season.dig(:icebox)
}

test "a tap goes to that slope's pit, if it has one" {
  var season = Season.new(1)
  expect season.dig(:icebox) and season.dig(:solarium)
  season.tap(:solarium)
  season.tap(:gale_ridge)
  expect season.pits.map(dug => dug.taps) == [0, 1]
}
