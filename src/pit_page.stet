// The screen for a pit: its taps, its column, and what the result means.
import extra/tui { Frame, Run }
import ./column
import ./paint { run, strong }
import ./pit { Pit, Swing }
import ./slide

const heading_rows = 3

// `status` says whether the run is open.
pub fn draw(edit frame: Frame, dug: Pit, cursor: Size, status: Run) {
  frame.put_row(1, 0, [
    strong("Pit on {dug.slope.title}"),
    run("  {dug.column.depth()} cm to the ground  ", paint.gray),
    status,
  ])
  frame.put_row(1, 1, tap_meter(dug))
  frame.put(2, 2, "cm", paint.ink(paint.gray))

  var below = paint.blank(frame.columns, frame.rows - heading_rows)
  column.draw(edit below, dug, cursor)
  frame.put_frame(0, heading_rows, below)
}

fn tap_meter(dug: Pit) -> List<Run> {
  var runs = List<Run>()
  for swing in Swing.all {
    runs.push(run("{swing.name} ", paint.gray))
    for tap in 1..=pit.max_taps {
      if pit.swing(tap) != swing { continue }
      runs.push(run(if tap <= dug.taps { "●" } else { "○" }, column.swing_color(swing)))
    }

    runs.push(run("  "))
  }

  runs
}

// `margin` is how many more taps the worst of today could give than it took to pop the column.
fn meaning(margin: Int, depth: Int) -> Text {
  size = slide.severity_of(depth).title
  if margin < 0 { return "Too stubborn to slide here today." }
  if margin < 2 { return "A {size} slide is a long shot." }
  if margin < 4 { "A {size} slide is a real risk." } else { "Expect a {size} slide." }
}

// Says in a line what the tapping has shown.
pub fn reading(dug: Pit, worst_jolt: Int) -> List<Run> {
  if dug.first_pop() is some(pop) {
    depth = dug.column.depth_above(pop.layer)
    return [
      column.break_tag(pop),
      run(" on "),
      column.grain_name(dug.column.layers[pop.layer].grain),
      run(", {depth} cm down. {meaning(worst_jolt - pop.tap, depth)}"),
    ]
  }

  if column.crumbled_early(dug) {
    return [run("Weak, but too loose to slide today. A similar slope may have a slab.", paint.gold)]
  }

  if dug.is_finished() {
    return [run("Nothing pops. This slope won't slide today.", paint.green)]
  }

  if dug.breaks().is_empty() { return [run("Tap the column, and watch for a break.")] }
  [run("It only crumbles, with too little slab above it to slide. Keep tapping.")]
}

test "a pop is judged by its margin, and by the size of the slide it would make" {
  expect meaning(-1, 200) == "Too stubborn to slide here today."
  expect meaning(each(0, 1), 200) == "A huge slide is a long shot."
  expect meaning(each(2, 3), 60) == "A large slide is a real risk."
  expect meaning(4, 30) == "Expect a small slide."
}
