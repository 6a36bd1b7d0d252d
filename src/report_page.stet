// The report on a slide: the column as it stood before, the layer that failed, and the clues.
import extra/tui { Frame, Run }
import ./calendar { Day }
import ./clues { Clues, PitClue }
import ./column
import ./paint { Paragraph, run, strong }
import ./pit { Pit }
import ./season { Season }
import ./slide { Charge, Slide }
import ./snow { Grain }

const max_pit_clues = 3

pub fn draw(edit frame: Frame, now: Season, slid: Slide) {
  var left = paint.blank(if frame.columns >= 100 { 52 } else { 36 }, frame.rows - 2)
  dawn = Pit { slope: slid.slope, day: slid.day, column: slid.column, taps: slid.failure.tap }
  column.draw(edit left, dawn, slid.failure.layer)
  is_second = not slid.is_from_charge() and now.charge_slide_on(slid.slope) is not none
  moment = if is_second { " after the charge" } else { " at dawn" }
  frame.put_row(1, 0, [strong(slid.slope.title), run(moment, paint.gray)])
  frame.put(2, 1, "cm", paint.ink(paint.gray))
  frame.put_frame(0, 2, left)

  width = min(frame.columns - left.columns - 2, 64)
  paint.write(edit frame, left.columns + 1, 0, width, report(now, slid))
}

pub fn report(now: Season, slid: Slide) -> List<Paragraph> {
  heading: List<Paragraph> = [
    [strong("The layer that failed", paint.gold)],
    layer_story(slid),
    [],
    [strong("The clues", paint.gold)],
  ]
  heading + clue_list(clues.gather(now, slid), slid).map(clue => paint.bullet(clue))
}

fn clue_list(found: Clues, slid: Slide) -> List<Paragraph> {
  var lines: List<Paragraph> = [[run(load_story(found))]]
  if found.charge is some(fired) { lines.push(charge_story(fired)) }

  was_seen = found.pits.any(clue => is_own(clue, slid) and clue.finding is :broke(_))
  if not was_seen {
    lines.push([run("A pit here would have shown "), column.break_tag(slid.failure), run(".")])
  }

  if found.earlier_slide is some(earlier) {
    lines.push([run("It slid on {earlier.slope.title} {when(earlier.day, slid)}.")])
  }

  if found.pits.is_empty() {
    lines.push([
      run("You dug no pit here, or on a similar slope, in the last {clues.recent_days} days."),
    ])
  }

  lines + pits_to_list(found.pits, slid).map(clue => pit_story(clue, slid))
}

// Whether the pit was dug on the slide's own slope that morning, before or after a charge.
fn is_own(clue: PitClue, slid: Slide) -> Bool {
  clue.dug.slope == slid.slope and clue.dug.day == slid.day
}

// There isn't room for every pit, so those that warned go first. The slide's own always get a
// place.
fn pits_to_list(pits: [PitClue], slid: Slide) -> List<PitClue> {
  var chosen = List<PitClue>(), room = max_pit_clues - pits.count(clue => is_own(clue, slid))
  for clue in pits.sorted_by(each => not each.has_warned()) {
    if is_own(clue, slid) {
      chosen.push(clue)
    } else if room > 0 {
      chosen.push(clue)
      room -= 1
    }
  }

  chosen
}

table origin(grain: Grain) -> Str {
  :powder    => "that fell or blew in"
  :settled   => "snow that built up"
  :wind_slab => "that blew in"
  :crust     => "left by sun or rain"
  :sugar     => "grown by frost"
}

fn layer_story(slid: Slide) -> Paragraph {
  layer = slid.layer()
  buried = slid.column.buried_on(slid.failure.layer) else panic("a layer that slid had snow on it")
  [
    run("The "),
    column.grain_name(layer.grain),
    run(" {origin(layer.grain)} on {calendar.dates(layer.first_day, layer.last_day)}."),
    run(" It was buried on {calendar.date(buried)}, and had {slid.depth()} cm on top."),
  ]
}

fn load_story(found: Clues) -> Text {
  var loads = List<Text>()
  if found.snow > 0 { loads.push("{found.snow} cm of snow") }
  if found.rain > 0 { loads.push("{found.rain} mm of rain") }
  if found.was_wind_loaded { loads.push("a loading wind") }
  if loads.is_empty() {
    return "It had no new load in {clues.recent_days} days, but hadn't healed."
  }

  "In {clues.recent_days} days the slope had {listed(loads)}."
}

fn listed(items: [Text]) -> Text {
  if items.size < 3 { return items.join(" and ") }
  "{items[..items.size - 1].join(", ")} and {items[items.size - 1]}"
}

fn when(day: Day, slid: Slide) -> Text {
  if day == slid.day { "today" } else { "on {calendar.date(day)}" }
}

fn charge_story(fired: Charge) -> Paragraph {
  first = fired.slid else return [run("Your charge here at dawn moved nothing.")]
  [
    run("Your charge here brought down {first.depth()} cm on "),
    column.grain_name(first.layer().grain),
    run(", and left {first.snow_left().depth()} cm."),
  ]
}

fn pit_story(clue: PitClue, slid: Slide) -> Paragraph {
  aside = if clue.dug.is_gone { ", before the charge," } else { "" }
  opening = run("Your {clue.dug.slope.title} pit {when(clue.dug.day, slid)}{aside} ")
  match clue.finding {
    :broke(seen) if seen.pops => [
      opening,
      run("broke on this layer: "),
      column.break_tag(seen),
      run("."),
    ]
    :broke(seen) => [opening, run("crumbled on this layer at tap {seen.tap}.")]
    :held(pit.max_taps) => [opening, run("had this layer, but there it held.")]
    :held(taps) => [
      opening,
      run("had this layer, but you stopped at {taps.with_noun("tap", "taps")}."),
    ]
    :unburied => [opening, run("had this layer on the surface.")]
    :absent => [opening, run("didn't have this layer.")]
  }
}

// The line under the report.
pub fn outcome(slid: Slide) -> List<Run> {
  size = slid.severity().title
  match slid.cause {
    :day(:open) => {
      cost = season.strikes_for(slid.severity()).with_noun("strike", "strikes")
      [strong("A {size} slide on an open run: {cost}, and the run's takings are lost.", paint.red)]
    }
    :day(:closed) => [strong("A {size} slide, and nobody under it. Good call.", paint.green)]
    :day(:buried) => [strong("A {size} slide, on a run that debris had closed.")]
    :charge(leaves_debris) => {
      after = if leaves_debris {
        "Its debris closes the run for today."
      } else {
        "It leaves no debris on the run."
      }

      [strong("Your charge brought down a {size} slide. {after}", paint.green)]
    }
  }
}
