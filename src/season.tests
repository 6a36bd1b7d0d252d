import ./samples { close_every_run, column_of }

test "the log stops at this morning" {
  season = Season.new(1)
  expect season.log() == weather.winter(1)[..calendar.opening_day + 1]
}

test "there's time for three pits, and going back to one is free" {
  var season = Season.new(1)
  expect season.dig(:icebox) and season.dig(:icebox) and season.pits_left() == 2
  expect season.dig(:solarium) and season.dig(:owl_woods) and season.pits_left() == 0
  expect not season.dig(:gale_ridge) and season.pit_on(:gale_ridge) is none
  expect season.dig(:icebox)
}

test "a tap goes to that slope's pit, if it has one" {
  var season = Season.new(1)
  expect season.dig(:icebox) and season.dig(:solarium)
  season.tap(:solarium)
  season.tap(:gale_ridge)
  expect season.pits().map(dug => dug.taps) == [0, 1]
}

// Opening day, with solid snow everywhere but Icebox, which has this much slab on rotten sugar.
fn with_trap(depth: Int) -> Season {
  var packs = [column_of([(:settled, 80, 13)]); slope_count]
  packs[Int(Slope.icebox)] =
    column_of([(:settled, 30, 13), (:sugar, 5, 1), (:wind_slab, depth, 13)])
  Season { seed: 1, day: calendar.opening_day, winter: List.filled(84, Weather {}), snow: packs }
}

test "a slide on an open run costs its takings, and strikes by its size" {
  (depth, strikes) = each((30, 1), (60, 2), (120, 5))
  var season = with_trap(depth)
  season.start_lifts()
  expect season.slides.map(slid => slid.slope) == [:icebox]
  expect season.income == 18_000 and season.full_income == 20_000
  expect season.strikes == strikes and season.is_over() == (strikes == 5)
}

test "closing that run costs only its takings" {
  var season = with_trap(120)
  season.set_open(:icebox, false)
  season.start_lifts()
  expect season.income == 18_000 and season.strikes == 0 and not season.is_over()
  expect season.closures == 1 and season.saves == 1
}

test "a day pays for the open runs that held, and for no others" {
  var season = with_trap(30)
  season.snow[Int(Slope.gale_ridge)] = season.snow[Int(Slope.icebox)]
  season.set_open(:gale_ridge, false)
  season.set_open(:cornice_bowl, false)
  season.day += 5  // A Saturday.
  season.start_lifts()
  expect season.slides.map(slid => (slid.slope, slid.was_open()))
    == [(:icebox, true), (:gale_ridge, false)]
  expect season.income == 22_000 and season.full_income == 40_000 and season.strikes == 1
  expect season.earned_today() == 22_000 and season.forgone_today() == 14_000
  expect season.closures == 2 and season.saves == 1
}

test "the next morning has fresh pits, and the snow that the slide left" {
  var season = with_trap(30)
  expect season.dig(:icebox)
  season.start_lifts()
  season.sleep()
  expect season.pits_left() == 3 and season.all_pits.size == 1 and season.all_slides.size == 1
  expect season.dig(:icebox) and season.pits()[0].column.depth() == 30
}

test "a slide on a closed run takes its snow too" {
  var season = with_trap(30)
  season.set_open(:icebox, false)
  season.start_lifts()
  expect season.slides.map(slid => slid.was_open()) == [false]
  season.sleep()
  expect season.dig(:icebox) and season.pits()[0].column.layers.map(layer => layer.depth) == [30]
}

// This uses only what a player can see: the log, the slides and the pits.
test "every morning's pit is what the log and the slides left on its slope" (
  seed: Int,
  slope: Slope,
) {
  var season = Season.new(seed), expected = Snowpack {}
  for day, report in season.log() { expected.weather(day, report.on(slope)) }
  loop {
    expect season.dig(slope) and season.pits()[0].column == expected

    // The run is open whenever a slide wouldn't end the season.
    close_every_run(edit season)
    season.set_open(slope, season.strikes < 3 and expected.depth() < 120)
    season.start_lifts()
    if season.is_over() { break }
    if season.slide_on(slope) is some(slid) { expected.layers.truncate(slid.failure.layer) }
    season.sleep()
    expected.weather(season.day, season.log()[season.day].on(slope))
  }

  expect season.day == calendar.closing_day
}

test "a weekend or a powder day doubles the takings, and rain doesn't" {
  var season = with_trap(30)
  expect season.takings(:icebox) == 2000
  season.winter[season.day] = Weather { snowfall: 20 }
  expect season.takings(:icebox) == 4000
  season.winter[season.day] = Weather { snowfall: 20, temperature: 2 }
  expect season.takings(:icebox) == 2000
  season.day += 5
  expect season.takings(:icebox) == 4000
}

// Counts the winters, out of 360, in which Icebox slides on sugar that pops at this tap.
fn slides_in_360(tap: Int, is_open: Bool, is_busy: Bool) -> Int {
  var dawn = with_trap(30)
  dawn.snow[Int(Slope.icebox)] = column_of([(:sugar, 5, tap), (:wind_slab, 30, 13)])
  dawn.set_open(:icebox, is_open)
  if is_busy { dawn.winter[dawn.day] = Weather { snowfall: 20 } }
  List.filled_by(360, seed => seed).count(seed => {
    var season = Season { ..dawn, seed }
    season.start_lifts()
    season.slide_on(:icebox) is not none
  })
}

test "a crowd is one tap harder on a run, a closure is one easier, and bad luck is rare" {
  ordinary = [1, 2, 3, 4, 5, 6, 7].map(tap => slides_in_360(tap, true, false))
  expect [2, 3, 4, 5, 6, 7, 8].map(tap => slides_in_360(tap, true, true)) == ordinary
  for is_busy in [false, true] {
    expect [1, 2, 3, 4, 5, 6].map(tap => slides_in_360(tap, false, is_busy)) == ordinary[1..]
  }

  // The worst luck should come up in about 10 of them. A single roll would give 60.
  expect ordinary[0] == 360 and 0 < ordinary[5] <= 20 and ordinary[6] == 0
}

test "a mountain that never opens reaches February with no strikes and no income" (seed: Int) {
  var season = Season.new(seed)
  close_every_run(edit season)
  season.start_lifts()
  while not season.is_over() {
    season.sleep()
    season.start_lifts()
  }

  expect season.day == calendar.closing_day and season.strikes == 0 and season.income == 0
  expect season.verdict() == :bankrupt and season.count_saves() < season.closures
}

test "the verdict goes by the share of the full income, unless the career is over" {
  verdicts = [599, 600, 699, 700, 799, 800].map(income => {
    Season { ..with_trap(30), income, full_income: 1000, strikes: 4 }.verdict()
  })

  expect verdicts == [:bankrupt, :kept_on, :kept_on, :respected, :respected, :legend]
  expect Season { ..with_trap(30), income: 1000, full_income: 1000, strikes: 5 }.verdict()
    == :dismissed
}

test "a charge takes the slab off an open run, for no strike, no money and no pit" {
  var season = with_trap(30)
  expect season.fire(:icebox) is none and season.charge_slide_on(:icebox) is not none
  expect season.pits_left() == 3 and season.charges_left() == 14 and season.income == 0
  season.start_lifts()
  expect season.slides.is_empty() and season.strikes == 0 and season.income == 20_000
  season.sleep()
  expect season.charges.is_empty()
    and season.all_slides.map(slid => slid.is_from_charge()) == [true]
  expect season.dig(:icebox) and season.pits()[0].column.depth() == 30
}

test "a slide is on record from the moment that it happens, in order" {
  var season = Season.new(12)
  expect season.fire(:cornice_bowl) is none and season.fire(:last_light) is none
  expect season.all_slides.map(slid => slid.slope) == [:cornice_bowl]
  season.start_lifts()
  expect season.all_slides.map(slid => slid.slope) == [:cornice_bowl, :icebox, :larch_glades]
  expect season.slides_before(season.all_slides[0]).is_empty()
  expect season.slides_before(season.slides[each(0, 1)]) == season.charge_slides()
}

test "a charge's slide takes the pit, which still counts, and a new one shows what's left" {
  var season = with_trap(30)
  expect season.dig(:icebox) and season.dig(:solarium)
  expect season.fire(:icebox) is none and season.fire(:solarium) is none
  expect season.pit_on(:icebox) is none and season.pit_on(:solarium) is not none
  expect season.pits_left() == 1 and season.dig(:icebox) and season.pits_left() == 0
  season.tap(:icebox)
  expect season.pits().map(dug => (dug.column.depth(), dug.taps)) == [(65, 0), (80, 0), (30, 1)]
}

test "charges run out for a slope, for the morning and for the season" {
  var season = Season.new(12)
  close_every_run(edit season)
  for _ in 0..7 {
    expect season.charges_left_today() == 2
    expect season.fire(:icebox) is none and season.fire(:icebox) == :already_fired
    expect season.fire(:solarium) is none and season.fire(:owl_woods) == :none_left_today
    season.start_lifts()
    season.sleep()
  }

  expect calendar.date(season.day) == "Dec 21" and season.charges_left_today() == 1
  expect season.fire(:icebox) is none and season.fire(:solarium) == :none_left
  season.start_lifts()
  season.sleep()
  expect season.fire(:icebox) == :none_left and season.charges_left() == 0
}

test "the day's jolt falls on the snow that a charge left, with the same luck" (seed: Int) {
  var season = Season { ..with_trap(30), seed }
  base = [(snow.Grain.sugar, 5, 3), (snow.Grain.settled, 30, 13)]
  season.snow[Int(Slope.icebox)] = column_of(base)
  var charged = copy season
  charged.snow[Int(Slope.icebox)] = column_of(base + [(:crust, 1, 2), (:wind_slab, 30, 13)])
  expect charged.fire(:icebox) is none
  season.start_lifts()
  charged.start_lifts()
  expect charged.slides == season.slides and charged.strikes == season.strikes
}

test "a charge's slide closes the run for the day from 60 cm, however it's set" {
  (depth, is_open) = each((59, true), (60, false), (120, false))
  var season = with_trap(depth)
  expect season.fire(:icebox) is none
  season.set_open(:icebox, true)
  season.start_lifts()
  expect season.is_open(:icebox) == is_open and season.strikes == 0
  expect (season.income, season.forgone_today(), season.closures)
    == if is_open { (20_000, 0, 0) } else { (18_000, 2000, 1) }
}

test "once the debris is cleared, a run is as it was last set" {
  (before, after) = (each(true, false), each(true, false))
  var season = with_trap(60)
  season.set_open(:icebox, before)
  expect season.fire(:icebox) is none
  season.set_open(:icebox, after)
  season.start_lifts()
  season.sleep()
  expect season.is_open(:icebox) == after
}

test "a run under debris gets a closed run's jolt, and its slide is no strike" (seed: Int) {
  var season = Season { ..with_trap(30), seed }
  season.snow[Int(Slope.icebox)] =
    column_of([(:sugar, 5, 2), (:settled, 30, 13), (:crust, 1, 1), (:wind_slab, 60, 13)])
  expect season.fire(:icebox) is none
  var closed = copy season
  closed.set_open(:icebox, false)
  season.start_lifts()
  closed.start_lifts()
  expect season.slides == closed.slides and season.strikes == 0
  expect season.slides.is_empty() == (season.luck(:icebox) < 2)
}
