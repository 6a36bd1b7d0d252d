import ./samples { close_every_run, column_of, words }

test "a pop is judged by its margin, and by the size of the slide it would make" {
  expect meaning(-1, 200) == "Too stubborn to slide here today."
  expect meaning(each(0, 1), 200) == "A huge slide is a long shot."
  expect meaning(each(2, 3), 60) == "A large slide is a real risk."
  expect meaning(4, 30) == "Expect a small slide."
}

// Returns a winter's first morning that is busy, or its first that isn't.
fn morning(is_busy: Bool) -> Season {
  var now = Season.new(4)
  close_every_run(edit now)
  while now.is_busy() != is_busy {
    now.start_lifts()
    now.sleep()
  }

  now
}

test "the line says that a run is safe only once the taps have shown it" {
  // The handbook gives the last tap at which each pitch can slide.
  (slope, last_tap) = each((Slope.owl_woods, 5), (Slope.icebox, 6), (Slope.gale_ridge, 7))
  is_busy = each(false, true)
  now = morning(is_busy)
  for pop in 1..=13 {
    column = column_of([(:sugar, 5, pop), (:wind_slab, 30, 13)])
    for taps in 0..=12 {
      line = words(reading(now, Pit { slope, day: now.day, column, taps }))
      if taps < pop {
        expect line
          == if taps == 12 {
            "Nothing pops. This slope won't slide today."
          } else {
            "Tap the column, and watch for a break."
          }
      } else if pop > last_tap + (if is_busy { 1 } else { 0 }) {
        expect line == "POP {pop} on sugar, 30 cm down. Too stubborn to slide here today."
      } else {
        expect line.starts_with("POP {pop} on sugar, 30 cm down.") and line.contains(" small slide")
      }
    }
  }
}

test "an early crumble gives no all-clear while a dangerous pop may still come" {
  now = morning(false)
  loose = column_of([(:sugar, 5, 2), (:powder, 30, 13)])
  for taps in 2..8 {
    expect words(reading(now, Pit { slope: :icebox, day: now.day, column: loose, taps }))
      .ends_with("Keep tapping.")
  }

  for taps in 8..=12 {
    expect words(reading(now, Pit { slope: :icebox, day: now.day, column: loose, taps }))
      .starts_with("Weak, but too loose to slide today.")
  }
}

test "a pop that no day could set off doesn't hide the warning about similar slopes" {
  (pop, tag, says) = each(
    (8, "POP 8", "POP 8 on crust"),
    (9, "loose", "A similar slope may have a slab."),
    (12, "loose", "A similar slope may have a slab."),
  )
  now = morning(false)
  layers = column_of([(:crust, 1, pop), (:settled, 40, 13), (:sugar, 5, 2), (:powder, 30, 13)])
  for taps in pop..=12 {
    dug = Pit { slope: :icebox, day: now.day, column: layers, taps }
    expect labels.pit_tag(dug).text == tag and words(reading(now, dug)).contains(says)
  }
}

test "from tap 8 on, a pit warns about similar slopes exactly when it's weak and has no slab" {
  now = morning(false)
  cover = each(19, 20, 39, 40)
  for lower in 1..=13 {
    for upper in 1..=13 {
      layers = column_of([
        (:crust, 1, lower),
        (:settled, 40, 13),
        (:sugar, 5, upper),
        (:powder, cover, 13),
      ])
      is_loose = upper <= 8 and lower > 8 and 20 <= cover < 40
      for taps in 8..=12 {
        dug = Pit { slope: :icebox, day: now.day, column: layers, taps }
        expect (labels.pit_tag(dug).text == "loose") == is_loose
        expect words(reading(now, dug)).contains("A similar slope may have a slab.") == is_loose
      }
    }
  }
}
