import ./mountain { Slope }
import ./samples { close_every_run, column_of, dig_and_tap }
import ./snow { Snowpack }

// This winter opens just after a windy storm, and its December sugar is touchy.
const stormy_start = 12

test "the clues are the recent load, and the pits on that slope and on those like it" {
  var now = Season.new(stormy_start)
  dig_and_tap(edit now, :cornice_bowl, 12)
  dig_and_tap(edit now, :solarium, 12)
  dig_and_tap(edit now, :icebox, 2)
  now.start_lifts()
  slid = now.slide_on(:icebox) else panic("it should slide")
  clues = gather(now, slid)

  // Icebox is at the height of the weather station.
  expect clues.snow == now.log().last_items(3).sum(day => day.snowfall)
    and clues.rain == 0
    and clues.was_wind_loaded
  expect clues.pits.map(clue => (clue.dug.slope, clue.finding))
    == [(:icebox, :held(2)), (:cornice_bowl, :broke(Break { layer: 1, tap: 3, pops: true }))]
  expect clues.earlier_slide is none
}

test "a pit that lacks the layer, or has it on the surface, says so" {
  var now = Season.new(stormy_start)
  now.start_lifts()
  slid = now.slide_on(:icebox) else panic("it should slide")
  below = Pit { slope: :icebox, day: now.day, column: slid.snow_left(), taps: 12 }
  expect finding(below, slid) == :absent

  column = Snowpack { layers: below.column.layers + [slid.layer()] }
  expect finding(Pit { ..below, column }, slid) == :unburied
}

test "every clue was there to be seen before the slide" (seed: Int, first: Slope) {
  var now = Season.new(seed)
  loop {
    slope = Slope.all[(Int(first) + now.day * 4) % 9]
    dig_and_tap(edit now, slope, 12)
    now.start_lifts()
    for slid in now.slides {
      clues = gather(now, slid)
      expect clues.pits.all(clue => slid.day - 3 < clue.dug.day <= slid.day)
      if clues.earlier_slide is some(earlier) {
        expect earlier.day < slid.day and earlier.layer().grain == slid.layer().grain
      }

      // A finished pit on the slope itself always had the answer.
      if slid.slope == slope { expect clues.pits[0].finding == :broke(slid.failure) }
    }

    if now.is_over() { break }
    now.sleep()
  }
}

test "no clue is left out" (seed: Int, first: Slope) {
  var now = Season.new(seed), dug = List<(Int, Slope)>(), earlier = List<Slide>()
  close_every_run(edit now)
  loop {
    for step in [0, 1, 5] {
      slope = Slope.all[(Int(first) + now.day * 2 + step) % 9]
      dig_and_tap(edit now, slope, now.day % 13)
      dug.push((now.day, slope))
    }

    now.start_lifts()
    for slid in now.slides {
      clues = gather(now, slid)

      // The newest come first, and on each morning the slope's own comes before those like it.
      var pits = List<(Int, Slope)>(), snow = 0, rain = 0, was_wind_loaded = false
      for day in [now.day, now.day - 1, now.day - 2] {
        pits.append(dug.filter(each => each == (day, slid.slope)))
        pits.append(dug.filter(each => each.0 == day and each.1.is_like(slid.slope)))
        got = now.log()[day].on(slid.slope)
        snow += got.snow
        rain += got.rain
        if got.drift > 0 { was_wind_loaded = true }
      }

      expect clues.pits.map(clue => (Int(clue.dug.day), clue.dug.slope)) == pits
      expect (clues.snow, clues.rain, clues.was_wind_loaded) == (snow, rain, was_wind_loaded)
      expect clues.earlier_slide == earlier.last_where(other => other.layer().matches(slid.layer()))
    }

    if now.is_over() { break }
    earlier.extend(now.slides)
    now.sleep()
  }
}

test "of two parts of the failed layer, a pit's clue is the one that says most" {
  (lower, upper, cover, told) = each(
    (9, 5, 40, Break { layer: 2, tap: 5, pops: true }),
    (5, 9, 40, Break { layer: 0, tap: 5, pops: true }),
    (5, 5, 40, Break { layer: 0, tap: 5, pops: true }),
    (8, 3, 30, Break { layer: 0, tap: 8, pops: true }),
    (9, 3, 30, Break { layer: 2, tap: 3, pops: false }),
    (9, 13, 30, Break { layer: 0, tap: 9, pops: true }),
  )
  var whole = column_of([(:sugar, 3, 1), (:wind_slab, 30, 13)])
  whole.layers[0].last_day = 2
  slid =
    slide.release(:icebox, 3, whole, :open, is_busy: false, luck: 0) else panic("it should slide")
  column =
    column_of([(:sugar, 1, lower), (:settled, 30, 13), (:sugar, 1, upper), (:powder, cover, 13)])
  expect finding(Pit { slope: :owl_woods, day: 3, column, taps: 12 }, slid) == :broke(told)
}

test "a charge's slide is an earlier slide for those after it, and not for itself" {
  var now = Season.new(stormy_start)
  expect now.fire(:cornice_bowl) is none and now.fire(:raven_chute) is none
  [first, second] = now.charge_slides() else panic("both should slide")
  expect gather(now, first).earlier_slide is none and gather(now, first).charge is none
  expect gather(now, second).earlier_slide == first

  now.start_lifts()
  slid = now.slide_on(:icebox) else panic("it should slide")
  expect gather(now, slid).earlier_slide == second and gather(now, slid).charge is none
}

test "a pit that's gone is still a clue, after the one that replaced it" {
  var now = Season.new(84)
  dig_and_tap(edit now, :raven_chute, 1)
  expect now.fire(:raven_chute) is none
  dig_and_tap(edit now, :raven_chute, 12)
  now.start_lifts()
  slid = now.slide_on(:raven_chute) else panic("it should slide")
  clues = gather(now, slid)
  expect clues.pits.map(clue => (clue.dug.is_gone, clue.finding))
    == [(false, :broke(slid.failure)), (true, :held(1))]
  expect clues.charge == now.charges[0]
}
