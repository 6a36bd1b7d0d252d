import ./samples { column_of }

fn picture(dug: Pit, cursor: Size, rows: Int) -> List<Text> {
  var frame = Frame.new((52, rows))
  draw(edit frame, dug, cursor)
  frame.text().lines().map(line => Text(line.trim_end()))
}

test "the column is drawn from the surface down, and slips above a break" {
  column = column_of([(:settled, 40, 13), (:sugar, 5, 3), (:wind_slab, 30, 13)])
  expect picture(Pit { slope: :icebox, day: 3, column, taps: 3 }, 1, 5) == [
    "   0  //////////  wind slab Nov 25",
    "      //////////",
    "▶ 30 ^^^^^^^^^^   sugar     Nov 24        POP 3",
    "  35 . . . . .    settled   Nov 23",
    "     . . . . .",
  ]
  expect not picture(Pit { slope: :icebox, day: 3, column, taps: 2 }, 1, 5).join("").contains("POP")
}

test "a column with more layers than rows scrolls to the cursor" {
  dug = Pit { slope: :icebox, day: 40, column: column_of(List.filled(30, (Grain.crust, 1, 13))) }
  expect picture(dug, each(0..30), 10).count(line => line.starts_with("▶")) == 1
}

test "bare ground says so" {
  expect picture(Pit { slope: :icebox, day: 3, column: Snowpack {} }, 0, 5)[0]
    .contains("bare ground")
}
