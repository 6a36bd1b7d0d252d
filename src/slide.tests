import ./samples { column_of }

fn sugar_under(depth: Int, tap: Int) -> Snowpack {
  column_of([(:settled, 50, 13), (:sugar, 5, tap), (:wind_slab, depth, 13)])
}

// Counts the kinds of luck, out of six, with which the slope slides.
fn odds(slope: Slope, tap: Int, run: RunState = :open, is_busy: Bool = false) -> Int {
  [0, 1, 2, 3, 4, 5].count(
    luck => release(slope, 0, sugar_under(30, tap), run, is_busy, luck) is not none
  )
}

test "a slide takes the weak layer and the slab, and leaves the rest" {
  slide = release(:icebox, 0, sugar_under(30, 2), :open, is_busy: false, luck: 3)
    else panic("it should slide")
  expect slide.layer().grain == :sugar and slide.depth() == 30
  expect slide.snow_left() == column_of([(:settled, 50, 13)])
}

test "weaker snow, a steeper pitch and more skiers each make a slide likelier" {
  expect [1, 3, 5, 7].map(tap => odds(:icebox, tap)) == [6, 4, 2, 0]
  expect [Slope.owl_woods, :icebox, :raven_chute].map(slope => odds(slope, 4)) == [2, 3, 4]
  expect RunState.all.map(run => odds(:icebox, 3, run)) == [4, 3, 3]
  expect RunState.all.map(run => odds(:icebox, 3, run, is_busy: true)) == [5, 3, 3]
  expect odds(:raven_chute, 8, is_busy: true) == 1 and odds(:raven_chute, 9, is_busy: true) == 0
}

test "a weak layer with no slab on it doesn't slide" {
  expect release(:raven_chute, 0, sugar_under(19, 1), :open, is_busy: true, luck: worst_luck)
    is none
}

test "a deeper slab is a bigger slide" {
  sizes = [59, 60, 119, 120].filter_map(depth => {
    release(:icebox, 0, sugar_under(depth, 1), :open, is_busy: true, luck: 0)
      .map(slide => slide.severity())
  })

  expect sizes == [:small, :large, :large, :huge]
}

test "a charge is six taps on any slope, and needs a slab" {
  slope = each(Slope.all)
  slid = [1, 6, 7].map(tap => fire(slope, 0, sugar_under(30, tap)).slid is not none)
  expect slid == [true, true, false] and fire(slope, 0, sugar_under(19, 1)).slid is none
  expect fire(slope, 0, Snowpack {}).slid is none
}

test "a charge takes the first layer to pop, or the deeper of two" {
  (lower, upper, failed) = each((5, 4, 2), (4, 5, 0), (4, 4, 0))
  column =
    column_of([(:sugar, 5, lower), (:settled, 30, 13), (:crust, 1, upper), (:wind_slab, 30, 13)])
  expect fire(:icebox, 0, column).slid?.failure.layer == failed
}
