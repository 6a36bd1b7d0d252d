// The screen for a pit: its taps, its column, and what the result means.
import extra/tui { Frame, Run }
import ./calendar
import ./column
import ./labels
import ./mountain { Slope }
import ./paint { Paragraph, run, strong }
import ./pit { Pit, Swing }
import ./season { Season }
import ./slide

pub fn draw(edit frame: Frame, now: Season, dug: Pit, cursor: Size) {
  frame.put_row(1, 0, [
    strong("Pit on {dug.slope.title}"),
    run("  {dug.column.depth()} cm to the ground  ", paint.gray),
    labels.run_tag(now, dug.slope),
  ])
  frame.put_row(1, 1, tap_meter(dug))

  warning = lost_layer_warning(now, dug.slope)
  paint.write(edit frame, 1, 2, frame.columns - 2, warning)
  row = 2 + paint.height(warning, frame.columns - 2)
  frame.put(2, row, "cm", paint.ink(paint.gray))
  stock = [run("charges left ", paint.gray), run(labels.charges_left(now))]
  frame.put_row(frame.columns - tui.row_width(stock) - 1, row, stock)

  var below = paint.blank(frame.columns, frame.rows - row - 1)
  column.draw(edit below, dug, cursor)
  frame.put_frame(0, row + 1, below)
}

// A pit in what a charge left says nothing about the snow that came down.
fn lost_layer_warning(now: Season, slope: Slope) -> List<Paragraph> {
  slid = now.charge_slide_on(slope) else return []
  lost = slid.layer()
  [
    [
      run("Similar slopes may still have the ", paint.gold),
      column.grain_name(lost.grain),
      run(" of {calendar.dates(lost.first_day, lost.last_day)}, which this one lost.", paint.gold),
    ],
  ]
}

fn tap_meter(dug: Pit) -> List<Run> {
  var runs = List<Run>()
  for swing in Swing.all {
    runs.push(run("{swing.name} ", paint.gray))
    for tap in 1..=pit.max_taps {
      if pit.swing(tap) != swing { continue }
      runs.push(run(if tap <= dug.taps { "●" } else { "○" }, column.swing_color(swing)))
    }

    runs.push(run("  "))
  }

  runs
}

// A player opens a run on any of these.
const too_stubborn = "Too stubborn to slide here today."
const too_loose = "Weak, but too loose to slide today. A similar slope may have a slab."
const nothing_pops = "Nothing pops. This slope won't slide today."

fn is_all_clear(line: [Run]) -> Bool {
  line.any(part => part.text == too_stubborn or part.text == too_loose or part.text == nothing_pops)
}

// `margin` is how many more taps the worst of today could give than it took to pop the column.
fn meaning(margin: Int, depth: Int) -> Text {
  size = slide.severity_of(depth).title
  if margin < 0 { return too_stubborn }
  if margin < 2 { return "A {size} slide is a long shot." }
  if margin < 4 { "A {size} slide is a real risk." } else { "Expect a {size} slide." }
}

// Says in a line what the tapping has shown.
pub fn reading(now: Season, dug: Pit) -> List<Run> {
  // An all-clear is never given for snow that today could set off, however few taps it has had.
  claim if is_all_clear(result) { pit.first_pop(dug.column, now.worst_jolt(dug.slope)) is none }

  // A finished pit always gives one otherwise.
  claim if pit.first_pop(dug.column, now.worst_jolt(dug.slope)) returns danger {
    if dug.taps == 12 and danger is none { is_all_clear(result) }
  }

  if slide.is_loose(dug) { return [run(too_loose, paint.gold)] }
  if dug.first_pop() is some(pop) {
    depth = dug.column.depth_above(pop.layer)
    return [
      column.break_tag(pop),
      run(" on "),
      column.grain_name(dug.column.layers[pop.layer].grain),
      run(", {depth} cm down. "),
      run(meaning(now.worst_jolt(dug.slope) - pop.tap, depth)),
    ]
  }

  if dug.is_finished() { return [run(nothing_pops, paint.green)] }
  if dug.breaks().is_empty() { return [run("Tap the column, and watch for a break.")] }
  [run("It only crumbles, with too little slab above it to slide. Keep tapping.")]
}

// Nothing calls this. It proves that a run which gets an all-clear at dawn doesn't slide that day.
pub fn all_clear_lasts(dawn: Season, slope: Slope) -> Bool {
  require dawn.phase is :dawn
  claim result

  dug = dawn.pit_on(slope) else return true
  var evening = copy dawn
  evening.start_lifts()
  not is_all_clear(reading(dawn, dug)) or evening.slide_on(slope) is none
}
