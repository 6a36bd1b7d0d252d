// A season on patrol: each dawn's pits and decisions, and what the day makes of them. The player
// learns about the snow only from pits and slides, so the snow itself is private.
import random
import ./calendar { Day }
import ./mountain { Slope, slope_count }
import ./pit { Pit }
import ./slide { Charge, Luck, RunState, Severity, Slide }
import ./snow { Snowpack }
import ./weather { Weather }

pub const pits_per_morning = 3
pub const charges_per_morning = 2
pub const charges_per_season = 15

// A slide on an open run counts against the patrol leader, whose career ends at five strikes.
pub const max_strikes = 5

pub table strikes_for(severity: Severity) -> Int {
  :small => 1
  :large => 2
  :huge  => 5
}

// This many cm of new snow bring a crowd on any day of the week.
const powder_day = 20

// Decisions are made at dawn. By evening the day's slides and takings are known.
pub type Phase = dawn | evening

pub type Season {
  pub readonly seed: Int,
  pub readonly day: Day,
  winter: List<Weather>,
  snow: [Snowpack; slope_count],
  pub readonly phase: Phase = :dawn,
  // As the player set each run. Debris can still close one, which `run_state` allows for.
  pub readonly is_set_open: [Bool; slope_count] = [true; slope_count],
  pub readonly charges: List<Charge> = [],    // Today's.
  pub readonly slides: List<Slide> = [],      // Today's, once the lifts have started.
  pub readonly all_slides: List<Slide> = [],  // The season's so far, with the charges', in order.
  pub readonly all_pits: List<Pit> = [],      // The season's so far, in order.
  first_pit_today: Size = 0,                  // An index into `all_pits`.
  pub readonly charges_fired: Size = 0,       // All season.
  pub readonly income: Int = 0,
  pub readonly full_income: Int = 0,  // What the runs would have earned with no closures or slides.
  pub readonly strikes: Int = 0,
  pub readonly closures: Int = 0,  // One for each day that each run was closed.
  saves: Int = 0,                  // The closures of runs that would have slid if they'd been open.
}
  claim @winter.size == calendar.closing_day + 1 and @first_pit_today <= @all_pits.size
  // No layer comes from weather that hasn't happened yet.
  claim every slope: Slope { snow.is_older_than(@snow[Int(slope)].layers, @day + 1) }
  // There's time for only three pits a morning.
  claim @pits().size <= 3 and every dug in @past_pits() { dug.day < @day }
  // There are 15 charges a winter, two a morning and one to a slope.
  claim @charges_fired <= 15 and @charges.size <= 2
  claim every slope: Slope { @charges.count(fired => fired.slope == slope) <= 1 }
  // A pit shows its slope's real snow, unless a charge has since brought that down.
  claim every dug in @pits() {
    dug.day == @day and (dug.is_gone or dug.column == @snow[Int(dug.slope)])
  }
  // A day's slide comes from that same snow, and says how its run really was.
  claim every slid in @slides {
    slid.column == @snow[Int(slid.slope)] and slid.cause == :day(@run_state(slid.slope))
  }
  claim if @phase is :dawn { @slides.is_empty() }
  // The weather is never rewritten.
  claim every method { @seed == old @seed and @winter == old @winter }
  // Only the night and a charge change the snow.
  claim every method except [sleep, fire] { @snow == old @snow and @charges == old @charges }
  // A charge that has been fired never comes back.
  claim every method except [fire] { @charges_fired == old @charges_fired }
  // Only the night changes the date or the record of earlier days' pits.
  claim every method except [sleep] { @day == old @day and @past_pits() == (old self).past_pits() }
  // Only a charge or a day adds to the record of slides.
  claim every method except [fire, start_lifts] { @all_slides == old @all_slides }
  // Until the night, a pit that has been dug still counts.
  claim every method except [sleep] {
    @pits().size >= (old self).pits().size
      and every at, dug in (old self).pits() { @pits()[at].slope == dug.slope }
  }
  // Nothing but the player's decision changes how a run is set.
  claim every method except [set_open] { @is_set_open == old @is_set_open }
  // Only running the lifts changes the score.
  claim every method except [start_lifts] {
    @income == old @income and @full_income == old @full_income and @strikes == old @strikes
  }

// What the first `days` days of a log leave on a slope that began as bare ground.
spec fn snow_after(days: Int, log: [Weather], slope: Slope) -> Snowpack? {
  if days <= 0 { return Snowpack {} }
  if days > log.size or days > calendar.closing_day { return none }
  yesterday = try snow_after(days - 1, log, slope)
  yesterday.weathered(days - 1, log[days - 1].on(slope))
}

// Starts at dawn on opening day, with the snow that the autumn left.
pub fn Season.new(seed: Int) -> Season {
  claim result.seed == seed and result.winter == weather.winter(seed)
  claim result.day == calendar.opening_day and result.phase is :dawn and result.pits().is_empty()
  claim result.income == 0 and result.full_income == 0 and result.strikes == 0
  claim result.charges_fired == 0 and result.charges.is_empty()

  // Each slope starts with what the logged weather left on that slope.
  claim every slope: Slope {
    snow_after(result.day + 1, result.winter, slope) == result.snow[Int(slope)]
  }

  winter = weather.winter(seed)
  var packs = [Snowpack {}; slope_count]
  for done, slope in Slope.all {
    invariant every other: Slope {
      if Int(other) < done {
        snow_after(calendar.opening_day + 1, winter, other) == packs[Int(other)]
      }
    }

    invariant every other: Slope {
      snow.is_older_than(packs[Int(other)].layers, calendar.opening_day + 1)
    }

    var pack = Snowpack {}
    for day in 0..calendar.opening_day + 1 {
      invariant snow_after(day, winter, slope) == pack and snow.is_older_than(pack.layers, day)

      pack.weather(day, winter[day].on(slope))
    }

    packs[Int(slope)] = pack
  }

  Season { seed, day: calendar.opening_day, winter, snow: packs }
}

// The weather of every day so far, by its Day.
pub fn Season.log(self) -> [Weather] {
  claim result.size == @day + 1 and result.is_prefix_of(@winter)

  @winter[..@day + 1]
}

// Today's, including any that a charge took.
pub fn Season.pits(self) -> [Pit] {
  claim @past_pits() + result == @all_pits

  @all_pits[@first_pit_today..]
}

pub fn Season.past_pits(self) -> [Pit] { @all_pits[..@first_pit_today] }

pub fn Season.pits_left(self) -> Int { pits_per_morning - @pits().size }

pub fn Season.pit_on(self, slope: Slope) -> read Pit? {
  @pits().first_where(dug => dug.stands_on(slope))
}

// Returns whether the slope now has a pit. Going back to one that's already dug takes no time.
pub fn Season.dig(edit self, slope: Slope) -> Bool {
  require @phase is :dawn
  claim result == @pits().any(dug => dug.slope == slope and not dug.is_gone)
  claim if (old self).pits().size < 3 { result }

  if @pits().any(dug => dug.stands_on(slope)) { return true }
  if @pits_left() == 0 { return false }
  @all_pits.push(Pit { slope, day: @day, column: @snow[Int(slope)] })
  true
}

pub fn Season.tap(edit self, slope: Slope) {
  require @phase is :dawn

  if @pits().find_where(dug => dug.stands_on(slope)) is some(at) {
    @all_pits[@first_pit_today + at].tap()
  }
}

pub fn Season.charges_left(self) -> Int { charges_per_season - @charges_fired }

pub fn Season.charges_left_today(self) -> Int {
  min(charges_per_morning - @charges.size, @charges_left())
}

pub fn Season.charge_on(self, slope: Slope) -> read Charge? {
  @charges.first_where(fired => fired.slope == slope)
}

// The slide that this morning's charge on the slope brought down.
pub fn Season.charge_slide_on(self, slope: Slope) -> Slide? { (try @charge_on(slope)).slid }

// This morning's, in the order that they were fired. They're in `all_slides` too.
pub fn Season.charge_slides(self) -> List<Slide> { @charges.filter_map(fired => fired.slid) }

// The slides that came before one of today's. A day's own come all together, after its charges'.
pub fn Season.slides_before(self, slid: Slide) -> [Slide] {
  first = if slid.is_from_charge() { slid } else { @slides[0] }
  @all_slides[..@all_slides.find(first) else panic("every slide is on record")]
}

pub type Refusal = none_left | none_left_today | already_fired

// Spends a charge on the slope, or returns why it can't.
pub fn Season.fire(edit self, slope: Slope) -> Refusal? {
  require @phase is :dawn
  claim @phase is :dawn and @pits().size == (old self).pits().size

  // Only the three limits refuse a charge, and a refusal changes nothing.
  claim (result is none)
    == (old @charges_fired < 15
      and (old @charges).size < 2
      and not (old @charges).any(fired => fired.slope == slope))
  claim if result is not none { self == old self }

  // Otherwise it's spent, on the snow that a pit there would show.
  claim if result is none {
    @charges_fired == old @charges_fired + 1
      and @charges == old @charges + [slide.fire(slope, @day, (old @snow)[Int(slope)])]
  }

  // Its slide goes on record.
  claim if result is none and @charges.last()?.slid is some(slid) {
    @all_slides == old @all_slides + [slid]
  } else {
    @all_slides == old @all_slides
  }

  // The slope loses the first layer to pop by tap 6 and all above it, and its pit. Nothing else
  // moves.
  spec pop = pit.first_pop((old @snow)[Int(slope)], 6)
  claim every other: Slope {
    if result is none and other == slope and pop is some(failure) {
      @snow[Int(other)].layers == (old @snow)[Int(other)].layers[..failure.layer]
    } else {
      @snow[Int(other)] == (old @snow)[Int(other)]
    }
  }

  claim every at, dug in (old self).pits() {
    @pits()[at] == Pit {
      ..dug,
      is_gone: dug.is_gone or (result is none and dug.slope == slope and pop is not none),
    }
  }

  if @charges_left() == 0 { return :none_left }
  if @charges_left_today() == 0 { return :none_left_today }
  if @charge_on(slope) is not none { return :already_fired }

  fired = slide.fire(slope, @day, @snow[Int(slope)])
  if fired.slid is some(slid) {
    @snow[Int(slope)] = slid.snow_left()
    for edit dug in @all_pits[@first_pit_today..] {
      if dug.slope == slope { dug.is_gone = true }
    }

    @all_slides.push(slid)
  }

  @charges.push(fired)
  @charges_fired += 1
  none
}

// Whether the run is open today, and if it isn't, why not.
pub fn Season.run_state(self, slope: Slope) -> RunState {
  // It's as it was set, unless a charge has left debris on it.
  spec is_clear = every fired in @charges {
    if fired.slope == slope and fired.slid is some(slid) { slid.cause is not :charge(true) }
  }

  claim result
    == if not is_clear { :buried } else if @is_set_open[Int(slope)] { :open } else { :closed }

  if @charges.any(fired => fired.slope == slope and fired.has_left_debris()) { return :buried }
  if @is_set_open[Int(slope)] { :open } else { :closed }
}

pub fn Season.is_open(self, slope: Slope) -> Bool {
  claim result == (@is_set_open[Int(slope)] and @run_state(slope) is not :buried)

  @run_state(slope) is :open
}

// A run stays as it's set from one morning to the next.
pub fn Season.set_open(edit self, slope: Slope, is_open: Bool) {
  require @phase is :dawn
  claim every other: Slope {
    @is_set_open[Int(other)]
      == if other == slope { is_open } else { (old @is_set_open)[Int(other)] }
  }

  @is_set_open[Int(slope)] = is_open
}

pub fn Season.is_busy(self) -> Bool {
  today = @winter[@day]
  calendar.is_busy(@day) or (today.snowfall >= powder_day and not today.is_rain())
}

// What a run earns today, if it's open and doesn't slide.
pub fn Season.takings(self, slope: Slope) -> Int {
  claim result > 0

  slope.takings * if @is_busy() { 2 } else { 1 }
}

pub fn Season.slide_on(self, slope: Slope) -> read Slide? {
  @slides.first_where(slid => slid.slope == slope)
}

// Luck depends only on the seed, so a replayed winter rewards the same decisions. It's the lower of
// two rolls, so the worst luck is rare.
fn Season.luck(self, slope: Slope) -> Luck {
  var rng = random.stream(@seed, @day * slope_count + Int(slope))
  min(rng.between(0, slide.worst_luck), rng.between(0, slide.worst_luck))
}

// The hardest that today could be on a run that's open.
pub fn Season.worst_jolt(self, slope: Slope) -> Int {
  slide.jolt(slope, :open, @is_busy(), slide.worst_luck)
}

fn Season.release(self, slope: Slope, run: RunState) -> Slide? {
  claim if result is some(slid) {
    slid.slope == slope
      and slid.day == @day
      and slid.cause == :day(run)
      and slid.column == @snow[Int(slope)]
      and slid.failure.tap <= @worst_jolt(slope)
  }

  slide.release(slope, @day, @snow[Int(slope)], run, @is_busy(), @luck(slope))
}

fn Season.todays_slides(self) -> List<Slide> {
  claim every slid in result { slid == @release(slid.slope, @run_state(slid.slope)) }
  claim every slope: Slope {
    result.first_where(slid => slid.slope == slope) == @release(slope, @run_state(slope))
  }

  claim every slope: Slope { result.count(slid => slid.slope == slope) <= 1 }

  var slides = List<Slide>()
  for done, slope in Slope.all {
    invariant every slid in slides { Int(slid.slope) < done }
    invariant every other: Slope {
      if Int(other) < done {
        slides.first_where(slid => slid.slope == other) == @release(other, @run_state(other))
      }
    }

    if @release(slope, @run_state(slope)) is some(slid) { slides.push(slid) }
  }

  slides
}

spec fn Season.earned_by(self, slope: Slope) -> Int {
  if @is_open(slope) and not @slides.any(slid => slid.slope == slope) { @takings(slope) } else { 0 }
}

// The handbook's scoring, written out apart from `strikes_for` and `Severity` so that it checks
// them.
spec fn strikes_owed(slid: Slide) -> Int {
  depth = slide.slab_depth(slid)
  if slid.cause is not :day(:open) { return 0 }
  if depth >= 120 { 5 } else if depth >= 60 { 2 } else { 1 }
}

fn total_strikes(slides: [Slide]) -> Int {
  claim result == slides.sum(slid => strikes_owed(slid))
  claim result >= 0 and (result > 0) == slides.any(slid => slid.was_open())

  var total = 0
  for slid in slides {
    if slid.was_open() { total += strikes_for(slid.severity()) }
  }

  total
}

// Plays out the day.
pub fn Season.start_lifts(edit self) {
  require @phase is :dawn
  claim @phase is :evening and @is_set_open == old @is_set_open and @pits() == (old self).pits()

  // Each slope has the slide that its snow and the day's jolt give it, and no other.
  claim every slope: Slope {
    @slide_on(slope) == (old self).release(slope, @run_state(slope))
  }

  // Each goes on record, and none is reported or paid for twice.
  claim @all_slides == old @all_slides + @slides
  claim every slope: Slope { @slides.count(slid => slid.slope == slope) <= 1 }

  // The day adds exactly the takings of the open runs that didn't slide.
  claim @income == old @income + Slope.all.sum(slope => @earned_by(slope))
  claim @full_income == old @full_income + Slope.all.sum(slope => (old self).takings(slope))

  // Each slide on an open run adds the strikes for its depth.
  claim @strikes == old @strikes + @slides.sum(slid => strikes_owed(slid))

  // Strikes come from slides on open runs, and from nothing else.
  claim (@strikes > old @strikes) == @slides.any(slid => @is_open(slid.slope))

  // Closing everything earns nothing.
  claim if every slope: Slope { not @is_set_open[Int(slope)] } { @income == old @income }

  // A pit can be trusted. If its slope slides, then tapping as far as the day's worst jolt made it
  // pop on the layer that failed.
  claim every slid in @slides {
    every dug in @pits() {
      if dug.slope == slid.slope and not dug.is_gone and dug.taps >= @worst_jolt(dug.slope) {
        dug.seen(slid.failure.layer) == slid.failure and slid.failure.pops
      }
    }
  }

  // If a pit has popped at all, a slide there fails on that very break, and so is of that size.
  claim every slid in @slides {
    every dug in @pits() {
      if dug.slope == slid.slope and not dug.is_gone and dug.first_pop() is some(pop) {
        pop == slid.failure
      }
    }
  }

  @full_income += Slope.all.sum(slope => @takings(slope))
  (@phase, @slides) = (:evening, @todays_slides())
  @all_slides.extend(@slides)
  @income += @earned_today()
  @strikes += total_strikes(@slides)

  closed = Slope.all.filter(slope => not @is_open(slope))
  @closures += closed.size
  @saves += closed.count(slope => @release(slope, :open) is not none)
}

pub fn Season.earned_today(self) -> Int {
  claim result == if @phase is :dawn { 0 } else { Slope.all.sum(slope => @earned_by(slope)) }
  claim if every slope: Slope { not @is_set_open[Int(slope)] } { result == 0 }

  if @phase is :dawn { return 0 }
  Slope.all
    .filter(slope => @is_open(slope) and @slide_on(slope) is none)
    .sum(slope => @takings(slope))
}

// What today's closures cost.
pub fn Season.forgone_today(self) -> Int {
  Slope.all.filter(slope => not @is_open(slope)).sum(slope => @takings(slope))
}

// The last day on which the lifts have run.
pub spec fn Season.last_played(self) -> Int {
  if @phase is :evening { @day } else { @day - 1 }
}

pub fn Season.is_career_over(self) -> Bool { @strikes >= max_strikes }

pub fn Season.is_over(self) -> Bool {
  // Nothing but strikes ends a season early.
  claim result == (@phase is :evening and (@strikes >= 5 or @day == calendar.closing_day))

  @phase is :evening and (@is_career_over() or @day == calendar.closing_day)
}

// A slide takes the failed layer and all above it, whether or not the run was open.
spec fn Season.snow_at_dusk(self, slope: Slope) -> Snowpack {
  slid = @slides.first_where(each => each.slope == slope) else return @snow[Int(slope)]
  Snowpack { layers: @snow[Int(slope)].layers[..slid.failure.layer] }
}

// Moves on to the next dawn, by way of the day's slides and the night's weather.
pub fn Season.sleep(edit self) {
  require @phase is :evening and not @is_over()
  claim @day == old @day + 1 and @phase is :dawn and @pits().is_empty()
  claim @is_set_open == old @is_set_open
  claim @charges.is_empty() and @all_pits == old @all_pits

  // Each slope keeps what the day left there, and gets its own share of the log's newest entry.
  claim every slope: Slope {
    (old self).snow_at_dusk(slope).weathered(@day, @log()[@day].on(slope)) == @snow[Int(slope)]
  }

  tomorrow = @day + 1
  var packs = @snow
  for done, slope in Slope.all {
    invariant every other: Slope {
      packs[Int(other)]
        == if Int(other) < done {
          @snow_at_dusk(other).weathered(tomorrow, @winter[tomorrow].on(other))
        } else {
          @snow[Int(other)]
        }
    }

    invariant every other: Slope { snow.is_older_than(packs[Int(other)].layers, tomorrow + 1) }

    if @slide_on(slope) is some(slid) { packs[Int(slope)] = slid.snow_left() }
    packs[Int(slope)].weather(tomorrow, @winter[tomorrow].on(slope))
  }

  @first_pit_today = @all_pits.size
  @charges.clear()
  @slides.clear()
  (@day, @phase, @snow) = (tomorrow, :dawn, packs)
}

// This would give away the snow, so it's kept until the end.
pub fn Season.count_saves(self) -> Int {
  require @is_over()

  @saves
}

// The income so far, as a share of what the runs could have earned.
pub fn Season.income_percent(self) -> Int {
  if @full_income == 0 { 100 } else { @income * 100 / @full_income }
}

// The shares of the full income that earn each verdict.
pub const break_even_percent = 60
pub const respected_percent = 70
pub const legend_percent = 80

pub type Verdict = dismissed | bankrupt | kept_on | respected | legend

pub fn Season.verdict(self) -> Verdict {
  claim (result is :dismissed) == (@strikes >= 5)
  claim if @strikes < 5 and @full_income > 0 {
    (result is :bankrupt) == (@income * 100 < @full_income * 60)
      and (result is :respected | :legend) == (@income * 100 >= @full_income * 70)
      and (result is :legend) == (@income * 100 >= @full_income * 80)
  }

  if @is_career_over() { return :dismissed }
  percent = @income_percent()
  if percent < break_even_percent { return :bankrupt }
  if percent < respected_percent { return :kept_on }
  if percent < legend_percent { :respected } else { :legend }
}
