import ./samples { column_of }

fn tapped(column: Snowpack, taps: Int) -> Pit {
  var pit = Pit { slope: :icebox, day: 0, column }
  for _ in 0..taps { pit.tap() }
  pit
}

test "a break shows at its tap, and not before" {
  column = column_of([(:sugar, 5, 6), (:settled, 40, 13), (:crust, 1, 2), (:powder, 10, 1)])
  crumble = Break { layer: 2, tap: 2, pops: false }
  pop = Break { layer: 0, tap: 6, pops: true }
  expect tapped(column, 1).breaks() == []
  expect tapped(column, 5).breaks() == [crumble] and tapped(column, 5).first_pop() is none
  expect tapped(column, 6).breaks() == [pop, crumble] and tapped(column, 6).first_pop() == pop
  expect tapped(column, 99).breaks() == [pop, crumble] and tapped(column, 99).taps == 12
}

test "a slab takes 20 cm of firm snow, or 40 cm of powder" {
  (grain, depth) = each((snow.Grain.wind_slab, 20), (snow.Grain.powder, 40))
  expect first_pop(column_of([(:sugar, 5, 1), (grain, depth, 9)]), 1) is not none
  expect first_pop(column_of([(:sugar, 5, 1), (grain, depth - 1, 9)]), 1) is none
}

test "of two layers that pop together, the deeper comes first" {
  column = column_of([(:crust, 1, 4), (:sugar, 5, 3), (:crust, 1, 3), (:settled, 30, 13)])
  expect first_pop(column, 12)?.layer == 1
}

test "bare ground has nothing to break" {
  expect tapped(Snowpack {}, 12).breaks() == [] and tapped(Snowpack {}, 12).first_pop() is none
}

expect swing(4) == :wrist and swing(5) == :elbow and swing(8) == :elbow and swing(9) == :shoulder
