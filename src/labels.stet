// The few words that sum up a run, a pit and the charges, on the map and on other screens.
import extra/tui { Run }
import ./column
import ./mountain { Slope }
import ./paint { run, strong }
import ./pit { Pit }
import ./season { Season }
import ./slide

pub fn run_tag(now: Season, slope: Slope) -> Run {
  match now.run_state(slope) {
    :open => run("open", paint.green)
    :closed => strong("CLOSED", paint.red)
    :buried => strong("DEBRIS", paint.red)
  }
}

// What a pit has shown so far, in a word or two.
pub fn pit_tag(dug: Pit) -> Run {
  // These two words are kept for snow that no day could set off.
  claim if result.text == "solid" or result.text == "loose" {
    pit.first_pop(dug.column, slide.worst_jolt) is none
  }

  if slide.is_loose(dug) { return run("loose", paint.gold) }
  if dug.first_pop() is some(pop) { return column.break_tag(pop) }
  if dug.is_finished() { run("solid", paint.green) } else { run("held {dug.taps}", paint.gray) }
}

pub fn charges_left(now: Season) -> Text {
  "{now.charges_left_today()} today, {now.charges_left()} total"
}
