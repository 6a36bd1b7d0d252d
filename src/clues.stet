// What the player could have known about a slide before it happened.
import ./pit { Break, Pit }
import ./season { Season }
import ./slide { Charge, Slide }

// How many mornings count as recent, including the slide's own.
pub const recent_days = 3

// What a pit showed of the layer that later failed.
pub type Finding =
  | broke(Break)
  | held(taps: Int)  // The layer was there, and outlasted all the taps that the player gave it.
  | unburied         // The layer was still on the surface.
  | absent

pub data PitClue { dug: Pit, finding: Finding }

pub data Clues {
  snow: Int,               // The cm that recently fell on the slope,
  rain: Int,               // the mm of rain,
  was_wind_loaded: Bool,   // and whether the wind was blowing snow onto it.
  pits: List<PitClue>,     // Recent pits on the slope or one like it, with the newest first.
  earlier_slide: Slide?,   // The latest one on the same layer, from an earlier day or charge.
  charge: Charge? = none,  // What was fired there that morning, before the day's slide.
}

// Whether a break came soon enough for some day's jolt to reach it.
fn is_warning(seen: Break) -> Bool { seen.tap <= slide.worst_jolt }

pub fn PitClue.has_warned(self) -> Bool { @finding is :broke(seen) and is_warning(seen) }

fn is_dangerous(seen: Break) -> Bool { seen.pops and is_warning(seen) }

// A pop that could be a slide says most, and otherwise the sooner break does.
fn is_more_telling(one: Break, other: Break) -> Bool {
  if is_dangerous(one) == is_dangerous(other) { one.tap < other.tap } else { is_dangerous(one) }
}

// What's one layer on the slope that slid may be several in this pit, with other snow between them.
fn finding(dug: Pit, slid: Slide) -> Finding {
  // The player is only reminded of a break that their taps reached, on a layer like the failed one.
  claim if result is :broke(seen) {
    dug.seen(seen.layer) == seen and dug.column.layers[seen.layer].matches(slid.layer())
  }

  // No such break is left out, and a pit that had the layer isn't said to lack it.
  claim every at, layer in dug.column.layers {
    if layer.matches(slid.layer()) {
      result is not :absent and (result is :broke(_) or dug.seen(at) is none)
    }
  }

  // No break that could have warned the player is played down, whichever part of the layer it's on.
  claim every at, layer in dug.column.layers {
    if layer.matches(slid.layer()) and dug.seen(at) is some(warning) and warning.tap <= 8 {
      result is :broke(told)
        and told.tap <= 8
        and (not warning.pops or (told.pops and told.tap <= warning.tap))
    }
  }

  var found = Finding.absent
  for at, layer in dug.column.layers {
    if not layer.matches(slid.layer()) { continue }
    if dug.seen(at) is some(seen) {
      if found is :broke(other) and not is_more_telling(seen, other) { continue }
      found = :broke(seen)
    } else if found is not :broke(_) {
      found = if dug.column.buried_on(at) is none { :unburied } else { :held(dug.taps) }
    }
  }

  found
}

fn is_relevant(dug: Pit, slid: Slide) -> Bool {
  slid.day - dug.day < recent_days and (dug.slope == slid.slope or dug.slope.is_like(slid.slope))
}

// `slid` is one of today's slides, which may be a charge's.
pub fn gather(now: Season, slid: Slide) -> Clues {
  recent = now.log().last_items(recent_days).map(day => day.on(slid.slope))
  pits = now.all_pits.filter(dug => is_relevant(dug, slid))
  Clues {
    snow: recent.sum(got => got.snow),
    rain: recent.sum(got => got.rain),
    was_wind_loaded: recent.any(got => got.drift > 0),
    pits: pits
      .sorted_by(dug => (-dug.day, dug.slope != slid.slope, dug.is_gone))
      .map(dug => PitClue { dug, finding: finding(dug, slid) }),
    earlier_slide: now.slides_before(slid).last_where(other => other.layer().matches(slid.layer())),
    charge: if slid.is_from_charge() { none } else { now.charge_on(slid.slope) },
  }
}
