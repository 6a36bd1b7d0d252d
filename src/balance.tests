// These tests play many whole seasons, to check that the game is fair and worth playing.
import ./calendar
import ./mountain { Slope }
import ./pit { Pit }
import ./season { Season }
import ./slide

const seasons = 60

type Patrol = reckless | careful

// Each round of pits has one on every slope or on a slope like it.
const rounds: List<List<Slope>> = [
  [:cornice_bowl, :solarium, :gale_ridge],
  [:raven_chute, :sunrise_face, :last_light],
  [:icebox, :sunrise_face, :gale_ridge],
]

fn dig_and_tap(edit now: Season, slope: Slope) {
  expect now.dig(slope)
  for _ in 0..pit.max_taps { now.tap(slope) }
}

fn pop_tap(dug: Pit) -> Int { dug.first_pop()?.tap else pit.max_taps + 1 }

// Snow that only crumbles here may have a slab on it next door.
fn warns_neighbors(dug: Pit, worst_jolt: Int) -> Bool {
  dug.breaks()
    .any(found => found.tap <= worst_jolt and dug.column.depth_above(found.layer) >= pit.slab_depth)
}

// Goes by the slope's own pit if it has one, or else by the worst of the latest pits like it.
fn looks_safe(now: Season, slope: Slope) -> Bool {
  worst = now.worst_jolt(slope)
  if now.pit_on(slope) is some(own) { return pop_tap(own) > worst }

  yesterday = now.past_pits.last_items(season.pits_per_morning)
  now.pits.all(dug => not dug.slope.is_like(slope) or not warns_neighbors(dug, worst))
    and yesterday.all(dug => dug.slope != slope or pop_tap(dug) > worst)
}

fn play(seed: Int, patrol: Patrol) -> Season {
  var now = Season.new(seed)
  loop {
    if patrol is :careful {
      for slope in rounds[now.day % rounds.size] { dig_and_tap(edit now, slope) }
      for slope in Slope.all { now.set_open(slope, looks_safe(now, slope)) }
    }

    now.start_lifts()
    if now.is_over() { return now }
    now.sleep()
  }
}

fn play_seasons(patrol: Patrol) -> List<Season> {
  List.filled_by(seasons, seed => play(seed, patrol))
}

test "opening everything ends a career" {
  expect play_seasons(:reckless).all(ending => ending.is_career_over())
}

test "three pits a morning are usually enough to keep the job and most of the income" {
  survivors = play_seasons(:careful).filter(ending => not ending.is_career_over())
  expect survivors.size * 100 >= seasons * 85
  expect survivors.sum(ending => ending.income) * 100
    >= survivors.sum(ending => ending.full_income) * 60
}

// Returns a finished pit on every slope, for each morning of a season in which nothing opens.
fn survey(seed: Int) -> List<List<Pit>> {
  var now = Season.new(seed), mornings = List<List<Pit>>()
  for slope in Slope.all { now.set_open(slope, false) }
  loop {
    mornings.push(Slope.all.map(slope => {
      var spare = copy now
      dig_and_tap(edit spare, slope)
      spare.pits[0]
    }))

    now.start_lifts()
    if now.is_over() { return mornings }
    now.sleep()
  }
}

const surveys = 20

// When one pit pops early, how often does a pit on another slope pop in the range of a slide?
fn agreement_percent(mornings: [List<Pit>], are_alike: Bool) -> Int {
  var pairs = 0, agreements = 0
  for pits in mornings {
    for warning in pits.filter(dug => pop_tap(dug) <= 6) {
      for other in pits {
        if other.slope == warning.slope or other.slope.is_like(warning.slope) != are_alike {
          continue
        }

        pairs += 1
        if pop_tap(other) <= slide.worst_jolt { agreements += 1 }
      }
    }
  }

  agreements * 100 / pairs
}

test "a pit's warning holds for similar slopes, and much less for the others" {
  mornings = List.filled_by(surveys, seed => survey(seed)).flat_map(each => each)
  alike = agreement_percent(mornings, true)
  expect alike >= 85 and alike - agreement_percent(mornings, false) >= 20
}

fn has_live_december_sugar(dug: Pit) -> Bool {
  dug.breaks().any(found => {
    found.pops
      and found.tap <= slide.worst_jolt
      and dug.column.layers[found.layer].grain is :sugar
      and dug.column.buried_on(found.layer) is some(day)
      and calendar.month(day) is :december
  })
}

test "in most winters, sugar that was buried in December can still slide in February" {
  winters = List.filled_by(surveys, seed => survey(seed).flat_map(pits => pits))
  haunted = winters.count(pits => {
    pits.any(dug => calendar.month(dug.day) is :february and has_live_december_sugar(dug))
  })

  expect haunted * 100 >= surveys * 70
}
