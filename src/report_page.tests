import ./clues { Finding }
import ./mountain { Slope }
import ./pit { Break }
import ./samples { column_of, words }
import ./slide
import ./weather { SlopeWeather, Surface }

// The layers are dated Nov 23, 24, 25 and 26, and the second one fails.
fn slide_on(grain: Grain) -> Slide {
  column = column_of([(:settled, 50, 13), (grain, 5, 2), (:wind_slab, 30, 13), (:powder, 8, 13)])
  slide.release(:icebox, 21, column, :open, is_busy: false, luck: 3) else panic("it should slide")
}

fn clue(slope: Slope, day: Int, finding: Finding, is_gone: Bool = false) -> PitClue {
  PitClue { dug: Pit { slope, day, column: column_of([]), is_gone }, finding }
}

const no_clues = Clues { snow: 0, rain: 0, was_wind_loaded: false, pits: [], earlier_slide: none }

fn lines(found: Clues) -> List<Text> { clue_list(found, slide_on(:sugar)).map(line => words(line)) }

test "the report names the layer that failed, its dates and its load" {
  (grain, story) = each(
    (Grain.powder, "powder that fell or blew in"),
    (Grain.settled, "settled snow that built up"),
    (Grain.wind_slab, "wind slab that blew in"),
    (Grain.crust, "crust left by sun or rain"),
    (Grain.sugar, "sugar grown by frost"),
  )
  expect words(layer_story(slide_on(grain)))
    == "The {story} on Nov 24. It was buried on Nov 25, and had 38 cm on top."
}

test "however a layer was made, the report names a cause that its day really had" {
  got = SlopeWeather {
    snow: each(0, 2, 12),
    drift: each(-12, -2, 0, 2, 12),
    surface: each(Surface.all),
  }

  var pack = column_of([(:powder, 20, 13)])
  pack.weather(1, got)

  causes = [
    ("fell", got.snow > 0),
    ("blew in", got.drift > 0),
    ("sun or rain", got.surface is :melts),
    ("frost", got.surface is :frosts),
  ]
  for layer in pack.layers.filter(layer => layer.last_day == 1) {
    story = words(layer_story(slide_on(layer.grain)))
    expect causes.any(((cause, has_happened)) => has_happened and story.contains(cause))
  }
}

test "with no clues, the report says what a pit would have shown" {
  expect lines(no_clues) == [
    "It had no new load in 3 days, but hadn't healed.",
    "A pit here would have shown POP 2.",
    "You dug no pit here, or on a similar slope, in the last 3 days.",
  ]
}

test "the report lists the load, an earlier slide and the first three pits" {
  found = Clues {
    snow: 12,
    rain: 7,
    was_wind_loaded: true,
    pits: [
      clue(:owl_woods, 21, :broke(Break { layer: 1, tap: 5, pops: true })),
      clue(:icebox, 20, :broke(Break { layer: 1, tap: 3, pops: false })),
      clue(:raven_chute, 20, :held(12)),
      clue(:icebox, 19, :absent),
    ],
    earlier_slide: slide.release(
      :gale_ridge,
      18,
      slide_on(:sugar).column,
      :closed,
      is_busy: false,
      luck: 3,
    ),
  }

  expect lines(found) == [
    "In 3 days the slope had 12 cm of snow, 7 mm of rain and a loading wind.",
    "A pit here would have shown POP 2.",
    "It slid on Gale Ridge on Dec 11.",
    "Your Owl Woods pit today broke on this layer: POP 5.",
    "Your Icebox pit on Dec 13 crumbled on this layer at tap 3.",
    "Your Raven Chute pit on Dec 13 had this layer, but there it held.",
  ]
}

test "a pit that didn't break says why not" {
  pits: List<PitClue> = [
    clue(:icebox, 21, :held(1)),
    clue(:icebox, 20, :unburied),
    clue(:icebox, 19, :absent),
  ]
  expect lines(Clues { ..no_clues, pits })[1..] == [
    "A pit here would have shown POP 2.",
    "Your Icebox pit today had this layer, but you stopped at 1 tap.",
    "Your Icebox pit on Dec 13 had this layer on the surface.",
    "Your Icebox pit on Dec 12 didn't have this layer.",
  ]
}

// The tap at which each recent pit broke on the failed layer. At 13, the layer held.
type BreakTap = Int where 1 <= it <= 13
type BreakTaps = List<BreakTap> where it.size <= 9

test "no pit that warned is left out for one that didn't" (taps: BreakTaps, pops: Bool) {
  pits = List.filled_by(taps.size, at => {
    finding: Finding = if taps[at] == 13 {
      :held(12)
    } else {
      :broke(Break { layer: 1, tap: taps[at], pops })
    }

    clue(Slope.all[at], 20, finding)
  })

  told = lines(Clues { ..no_clues, pits })
  var warnings = List<Bool>(), others = List<Bool>()
  for at, tap in taps {
    edit are_listed = if tap <= 8 { warnings } else { others }
    are_listed.push(told.any(line => line.starts_with("Your {Slope.all[at].title} pit")))
  }

  // Within each kind, the newer pits get the room.
  expect warnings + others == List.filled_by(taps.size, at => at < 3)
}

data OtherPit { slope: Slope, days_ago: DaysAgo, has_warned: Bool, is_gone: Bool }
type DaysAgo = Int where 0 <= it <= 2
type OtherPits = List<OtherPit> where it.size <= 9

fn finding_of(has_warned: Bool) -> Finding {
  if has_warned { :broke(Break { layer: 1, tap: 4, pops: true }) } else { :held(1) }
}

// A morning has at most two pits on a slope. `standing` and `gone` say whether each one warned.
test "the morning's own pits are always listed, and the best of the others fill what's left" (
  standing: Bool?,
  gone: Bool?,
  others: OtherPits,
) {
  var own = List<PitClue>()
  if standing is some(has_warned) { own.push(clue(:icebox, 21, finding_of(has_warned))) }
  if gone is some(has_warned) {
    own.push(clue(:icebox, 21, finding_of(has_warned), is_gone: true))
  }

  pits = own
    + others
      .filter(other => other.slope != :icebox or other.days_ago > 0)
      .sorted_by(other => other.days_ago)
      .map(
        other => clue(other.slope, 21 - other.days_ago, finding_of(other.has_warned), other.is_gone)
      )

  var kept =
    pits.filter(each => each.finding is :broke(_)) + pits.filter(each => each.finding is :held(_))
  for at in reverse 0..kept.size {
    if kept.size > 3 and not own.has(kept[at]) { kept.remove(at) }
  }

  expect lines(Clues { ..no_clues, pits }).filter(line => line.starts_with("Your "))
    == kept.map(each => words(pit_story(each, slide_on(:sugar))))
}

test "the report says what a charge did, and which pits are from before one" {
  fired = slide.fire(:icebox, 21, slide_on(:crust).column)
  found = Clues {
    ..no_clues,
    charge: fired,
    earlier_slide: fired.slid,
    pits: [clue(:icebox, 20, :absent, is_gone: true)],
  }

  expect lines(found)[1..] == [
    "Your charge here brought down 38 cm on crust, and left 50 cm.",
    "A pit here would have shown POP 2.",
    "It slid on Icebox today.",
    "Your Icebox pit on Dec 13, before the charge, didn't have this layer.",
  ]
  expect lines(Clues { ..no_clues, charge: Charge { slope: :icebox, slid: none } })[1]
    == "Your charge here at dawn moved nothing."
}

test "the longest report fits 80 by 24" {
  grain = each(Grain.all)
  var pack = column_of([(:settled, 150, 13), (grain, 5, 2), (:wind_slab, 130, 13)])
  pack.layers[1] = snow.Layer { ..pack.layers[1], first_day: 37, last_day: 50 }
  pack.layers[2].first_day = 51
  fired = slide.fire(:cornice_bowl, 60, pack)
  slid = slide.release(:cornice_bowl, 62, pack, :open, is_busy: false, luck: 3)
    else panic("it should slide")
  finding: Finding = each(
    :held(11),
    :held(12),
    :unburied,
    :absent,
    :broke(Break { layer: 1, tap: 12, pops: true }),
    :broke(Break { layer: 1, tap: 12, pops: false }),
  )
  gone = PitClue {
    dug: Pit { slope: :cornice_bowl, day: each(60, 62), column: pack, is_gone: true },
    finding,
  }

  found = Clues {
    snow: 100,
    rain: 30,
    was_wind_loaded: true,
    pits: [gone, gone, gone],
    earlier_slide: fired.slid,
    charge: fired,
  }

  // The two headings and the gap between them take three rows.
  text = [layer_story(slid)] + clue_list(found, slid).map(line => paint.bullet(line))
  expect 3 + paint.height(text, 42) <= 21
}
