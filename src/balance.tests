// These tests play many whole seasons, to check that the game is fair and worth playing.
import ./calendar
import ./labels
import ./mountain { Slope }
import ./paint
import ./pit { Pit }
import ./samples { close_every_run, dig_and_tap }
import ./season { Season }
import ./slide
import ./snow { Layer }

const seasons = 60

type Patrol = reckless | careful

// Each round of pits has one on every slope or on a slope like it.
const rounds: List<List<Slope>> = [
  [:cornice_bowl, :solarium, :gale_ridge],
  [:raven_chute, :sunrise_face, :last_light],
  [:icebox, :sunrise_face, :gale_ridge],
]

fn pop_tap(dug: Pit) -> Int { dug.first_pop()?.tap else pit.max_taps + 1 }

// Snow that only crumbles here may have a slab on it next door.
fn warns_neighbors(dug: Pit, worst_jolt: Int) -> Bool {
  dug.breaks()
    .any(found => found.tap <= worst_jolt and dug.column.depth_above(found.layer) >= pit.slab_depth)
}

// Goes by the slope's own pit if it has one, or else by the worst of the latest pits like it.
fn looks_safe(now: Season, slope: Slope) -> Bool {
  worst = now.worst_jolt(slope)
  if now.pit_on(slope) is some(own) { return pop_tap(own) > worst }

  yesterday = now.past_pits().last_items(season.pits_per_morning)
  now.pits().all(dug => not dug.slope.is_like(slope) or not warns_neighbors(dug, worst))
    and yesterday.all(dug => dug.slope != slope or pop_tap(dug) > worst)
}

// `weather` fires where the last three days brought at least this many cm of snow, rain and drift.
type Aim = pits | weather(Int)

// Sugar is worth a charge, since other layers soon heal. Returns it if a charge would set it off.
fn touchy_sugar(dug: Pit) -> Layer? {
  pop = try dug.first_pop()
  layer = dug.column.layers[pop.layer]
  if pop.tap <= slide.charge_jolt and layer.grain is :sugar { layer } else { none }
}

fn has_lost(now: Season, slope: Slope, layer: Layer) -> Bool {
  now.all_slides.any(slid => slid.slope == slope and slid.layer().matches(layer))
}

fn pits_point_to(now: Season, slope: Slope) -> Bool {
  if now.pit_on(slope) is some(own) { return touchy_sugar(own) is not none }
  now.pits().any(dug => {
    dug.slope.is_like(slope)
      and touchy_sugar(dug) is some(layer)
      and not has_lost(now, slope, layer)
  })
}

fn weather_points_to(now: Season, slope: Slope, load: Int) -> Bool {
  recent = now.log().last_items(3).map(day => day.on(slope))
  recent.sum(got => got.snow + got.rain + got.drift) >= load
    and not now.all_slides.any(slid => slid.slope == slope and now.day - slid.day <= 3)
}

// Either aim saves its charges for the runs that pay best.
fn fire_charges(edit now: Season, aim: Aim) {
  for slope in [Slope.cornice_bowl, :raven_chute, :sunrise_face, :gale_ridge] {
    is_target = match aim {
      :pits => pits_point_to(now, slope)
      :weather(load) => weather_points_to(now, slope, load)
    }

    if is_target { _ = now.fire(slope) }
  }
}

// Pits on a slope that a charge has cleared look sound, while those like it still have the layer.
fn may_have_lost_layer(now: Season, slope: Slope) -> Bool {
  recent = now.all_slides.filter(slid => slid.is_from_charge() and now.day - slid.day <= 2)
  recent.any(slid => slid.slope.is_like(slope) and not has_lost(now, slope, slid.layer()))
}

fn looks_safe_after_charges(now: Season, slope: Slope) -> Bool {
  slid = now.charge_slide_on(slope)
    else return looks_safe(now, slope)
      and (now.pit_on(slope) is not none or not may_have_lost_layer(now, slope))

  // Only the warnings about older layers still count.
  now.pits().filter(dug => dug.slope == slope or dug.slope.is_like(slope)).all(dug => {
    dug.breaks().all(found => {
      found.tap > now.worst_jolt(slope)
        or dug.column.layers[found.layer].last_day >= slid.layer().first_day
    })
  })
}

// Whatever its aim, a careful patrol digs the same pits and closes runs by them. With no aim, it
// fires no charges.
fn play(seed: Int, patrol: Patrol, aim: Aim? = none) -> Season {
  var now = Season.new(seed)
  loop {
    for slope in rounds[now.day % rounds.size] { dig_and_tap(edit now, slope) }
    if aim is some(chosen) { fire_charges(edit now, chosen) }
    if patrol is :careful {
      for slope in Slope.all { now.set_open(slope, looks_safe_after_charges(now, slope)) }
    }

    now.start_lifts()
    if now.is_over() { return now }
    now.sleep()
  }
}

fn play_seasons(patrol: Patrol) -> List<Season> {
  List.filled_by(seasons, seed => play(seed, patrol))
}

test "opening everything ends a career" {
  expect play_seasons(:reckless).all(ending => ending.is_career_over())
}

test "three pits a morning are usually enough to keep the job and most of the income" {
  survivors = play_seasons(:careful).filter(ending => not ending.is_career_over())
  expect survivors.size * 100 >= seasons * 85
  expect survivors.sum(ending => ending.income) * 100
    >= survivors.sum(ending => ending.full_income) * 60
}

fn is_kept_on(ending: Season) -> Bool { ending.verdict() is :kept_on | :respected | :legend }

test "winter by winter, reading the snow beats opening everything and closing everything" {
  careful = play_seasons(:careful)
  reckless = play_seasons(:reckless)
  winters = List.filled_by(seasons, seed => seed)
  expect winters.count(at => careful[at].income > reckless[at].income) * 100 >= seasons * 90
  expect careful.all(ending => ending.income > 0)

  // Neither of the others is ever kept on.
  expect careful.count(ending => is_kept_on(ending)) * 2 > seasons
}

// Plays one winter with the closures that a careful patrol would make in another.
fn play_misled(seed: Int) -> Season {
  var now = Season.new(seed), elsewhere = Season.new(seed + 1)
  loop {
    for slope in rounds[now.day % rounds.size] { dig_and_tap(edit elsewhere, slope) }
    for slope in Slope.all {
      now.set_open(slope, looks_safe(elsewhere, slope))
      elsewhere.set_open(slope, false)
    }

    now.start_lifts()
    if now.is_over() { return now }
    now.sleep()
    elsewhere.start_lifts()
    elsewhere.sleep()
  }
}

test "it's the pits that pay, and not just closing runs now and then" {
  endings = List.filled_by(seasons, seed => play_misled(seed))
  expect endings.count(ending => is_kept_on(ending)) * 100 <= seasons * 10
}

// Returns a finished pit on every slope, for each morning of a season in which nothing opens.
fn survey(seed: Int) -> List<List<Pit>> {
  var now = Season.new(seed), mornings = List<List<Pit>>()
  close_every_run(edit now)
  loop {
    mornings.push(Slope.all.map(slope => {
      var spare = copy now
      dig_and_tap(edit spare, slope)
      spare.pits()[0]
    }))

    now.start_lifts()
    if now.is_over() { return mornings }
    now.sleep()
  }
}

const surveys = 20

fn surveyed_mornings() -> List<List<Pit>> {
  List.filled_by(surveys, seed => survey(seed)).flat_map(each => each)
}

// When one pit pops early, how often does a pit on another slope pop in the range of a slide?
fn agreement_percent(mornings: [List<Pit>], are_alike: Bool) -> Int {
  var pairs = 0, agreements = 0
  for pits in mornings {
    for warning in pits.filter(dug => pop_tap(dug) <= 6) {
      for other in pits {
        if other.slope == warning.slope or other.slope.is_like(warning.slope) != are_alike {
          continue
        }

        pairs += 1
        if pop_tap(other) <= slide.worst_jolt { agreements += 1 }
      }
    }
  }

  agreements * 100 / pairs
}

test "a pit's warning holds for similar slopes, and much less for the others" {
  mornings = surveyed_mornings()
  alike = agreement_percent(mornings, true)
  expect alike >= 85 and alike - agreement_percent(mornings, false) >= 20
}

// What the pit on one slope says. It's sound if its sign on the map is green, which is "solid" or a
// pop from the shoulder. `anything` stands for not having dug it.
type Sign = sound | early_pop | anything

fn shows(dug: Pit, sign: Sign) -> Bool {
  match sign {
    :sound => labels.pit_tag(dug).style.color == paint.green
    :early_pop => pop_tap(dug) <= 6
    :anything => true
  }
}

// On the mornings when `dug` shows the sign, how often would `other` pop by this tap?
fn risk_percent(mornings: [List<Pit>], dug: Slope, sign: Sign, other: Slope, tap: Int) -> Int {
  var shown = 0, pops = 0
  for pits in mornings {
    if not shows(pits[Int(dug)], sign) { continue }
    shown += 1
    if pop_tap(pits[Int(other)]) <= tap { pops += 1 }
  }

  expect shown >= 50
  pops * 100 / shown
}

// An average would hide a pair that says nothing about each other, so each pair has to pass.
test "on every pair of similar slopes, both a sound pit and an early pop change the odds" {
  mornings = surveyed_mornings()
  for dug in Slope.all {
    for other in Slope.all.filter(slope => slope.is_like(dug)) {
      usual = risk_percent(mornings, dug, :anything, other, slide.worst_jolt)
      if_sound = risk_percent(mornings, dug, :sound, other, slide.worst_jolt)
      if_popped = risk_percent(mornings, dug, :early_pop, other, slide.worst_jolt)
      expect if_sound <= 30 and if_sound * 3 <= usual * 2
      expect risk_percent(mornings, dug, :sound, other, 6) <= 10
      expect if_popped >= 55 and if_popped * 2 >= usual * 3
    }
  }
}

test "for every slope, a sound pit on one like it says more than a sound pit elsewhere" {
  mornings = surveyed_mornings()
  var alike_total = 0, unlike_total = 0
  for slope in Slope.all {
    var alike = List<Int>(), unlike = List<Int>()
    for dug in Slope.all.filter(other => other != slope) {
      edit risks = if dug.is_like(slope) { alike } else { unlike }
      risks.push(risk_percent(mornings, dug, :sound, slope, slide.worst_jolt))
    }

    expect alike.sum() / alike.size < unlike.sum() / unlike.size
    alike_total += alike.sum() / alike.size
    unlike_total += unlike.sum() / unlike.size
  }

  // Over the whole mountain, it leaves at least a third less risk.
  expect alike_total * 3 <= unlike_total * 2
}

fn has_live_december_sugar(dug: Pit) -> Bool {
  dug.breaks().any(found => {
    found.pops
      and found.tap <= slide.worst_jolt
      and dug.column.layers[found.layer].grain is :sugar
      and dug.column.buried_on(found.layer) is some(day)
      and calendar.month(day) is :december
  })
}

test "in most winters, sugar that was buried in December can still slide in February" {
  winters = List.filled_by(surveys, seed => survey(seed).flat_map(pits => pits))
  haunted = winters.count(pits => {
    pits.any(dug => calendar.month(dug.day) is :february and has_live_december_sugar(dug))
  })

  expect haunted * 100 >= surveys * 70
}

// The best aims differ by a few percent, and one dismissal by far more, so this takes many winters.
const compared_seasons = 300

fn careful_income(aim: Aim?) -> Int {
  List.filled_by(compared_seasons, seed => play(seed, :careful, aim).income).sum()
}

test "charges aimed by pits earn more than none, and more than charges aimed by the weather" {
  set_time_limit(120s)
  by_pits = careful_income(:pits)
  expect by_pits > careful_income(none)
  for load in [20, 30, 40, 50] { expect by_pits > careful_income(:weather(load)) }
}

test "opening everything ends a career, however the charges are aimed" {
  aim = each(Aim.pits, Aim.weather(20), Aim.weather(40))
  for seed in 0..seasons { expect play(seed, :reckless, aim).is_career_over() }
}
