// The trail map: the mountain, its runs and a sign for each.
import extra/tui { Color, Frame, Style }
import ./labels
import ./mountain { Slope }
import ./paint
import ./playback { Tick }
import ./season { Season }
import ./slide { Slide }
import ./terrain { Point }

// A run heads away from the summit on `bearing`, from `top` to `foot`. Its sign is centered at
// `sign`.
data Trail { bearing: F64, top: F64, foot: F64, sign: (F64, F64) }

table trail(slope: Slope) -> Trail {
  :raven_chute  => Trail { bearing: 348.0, top: 0.1, foot: 0.5, sign: (-0.14, -0.58) }
  :icebox       => Trail { bearing: 18.0, top: 0.48, foot: 0.86, sign: (0.24, -0.92) }
  :cornice_bowl => Trail { bearing: 52.0, top: 0.12, foot: 0.66, sign: (0.68, -0.52) }
  :larch_glades => Trail { bearing: 92.0, top: 0.34, foot: 0.86, sign: (0.72, 0.22) }
  :sunrise_face => Trail { bearing: 140.0, top: 0.22, foot: 0.74, sign: (0.6, 0.68) }
  :solarium     => Trail { bearing: 180.0, top: 0.34, foot: 0.8, sign: (0.0, 0.92) }
  :last_light   => Trail { bearing: 222.0, top: 0.4, foot: 0.86, sign: (-0.64, 0.76) }
  :gale_ridge   => Trail { bearing: 268.0, top: 0.22, foot: 0.8, sign: (-0.7, 0.22) }
  :owl_woods    => Trail { bearing: 305.0, top: 0.5, foot: 0.96, sign: (-0.72, -0.76) }
}

// `progress` runs from 0 at the top of the run to 1 at its foot.
fn Trail.point(self, progress: F64) -> Point {
  distance = @top + (@foot - @top) * progress
  terrain.from_summit(@bearing + 1.4 * (progress * 7.0).sin() / distance, distance)
}

fn cell_of(frame: Frame, at: Point) -> (Int, Int) {
  (
    ((at.x + 1.0) / 2.0 * F64(frame.columns)).to_int_clamped(0, frame.columns),
    ((at.y + 1.0) / 2.0 * F64(frame.rows)).to_int_clamped(0, frame.rows),
  )
}

fn center_of(frame: Frame, column: Int, row: Int) -> Point {
  Point {
    x: (F64(column) + 0.5) / F64(frame.columns) * 2.0 - 1.0,
    y: (F64(row) + 0.5) / F64(frame.rows) * 2.0 - 1.0,
  }
}

fn mark(edit frame: Frame, at: Point, glyph: Str, style: Style) {
  (x, y) = cell_of(frame, at)
  frame.put(x, y, glyph, style)
}

const open_piste = paint.bold(:rgb(0, 118, 54), :rgb(162, 244, 190))
const closed_piste = paint.bold(:rgb(255, 220, 214), :rgb(176, 44, 46))
const debris = paint.ink(:rgb(70, 76, 100), :rgb(226, 230, 240))
const cloud = paint.ink(:rgb(190, 200, 220), :rgb(255, 255, 255))

pub fn draw_ground(edit frame: Frame, daytime: F64) {
  for row in 0..frame.rows {
    for column in 0..frame.columns {
      (glyph, style) = terrain.cell(center_of(frame, column, row), daytime)
      frame.put(column, row, glyph, style)
    }
  }

  mark(edit frame, Point { x: 0.0, y: 0.0 }, "▲", paint.ink(paint.night, paint.white))
  frame.put(frame.columns - 5, 0, " N ↑ ", paint.ink(paint.white))
}

// Paints a run from its top to `progress`, turned `swerve` degrees from its usual line at the foot.
fn trace_trail(
  edit frame: Frame,
  slope: Slope,
  progress: F64,
  swerve: F64,
  glyph: Str,
  style: Style,
) {
  steps = frame.columns
  for step in 0..steps {
    along = progress * F64(step) / F64(steps)
    line = Trail { ..trail(slope), bearing: trail(slope).bearing + swerve * along }
    mark(edit frame, line.point(along), glyph, style)
  }
}

fn draw_trail(edit frame: Frame, slope: Slope, is_open: Bool) {
  (glyph, style) = if is_open { ("·", open_piste) } else { ("×", closed_piste) }
  trace_trail(edit frame, slope, 1.0, 0.0, glyph, style)
}

const jackets: List<Color> = [
  :rgb(220, 40, 40),
  :rgb(20, 80, 220),
  :rgb(230, 110, 0),
  :rgb(140, 30, 190),
]

const descent_ticks = 16

fn draw_skiers(edit frame: Frame, slope: Slope, count: Int, tick: Tick) {
  for skier in 0..count {
    along = F64((tick + Int(slope) * 3 + skier * descent_ticks / count) % descent_ticks)
      / F64(descent_ticks)
    style = Style { ..open_piste, color: jackets[(skier + Int(slope)) % jackets.size] }
    mark(edit frame, trail(slope).point(along), "●", style)
  }
}

// A bigger slide fans out wider. While it runs, a cloud of powder leads the debris.
fn draw_slide(edit frame: Frame, slid: Slide, progress: F64) {
  spread = 6 + 5 * Int(slid.severity())
  for degrees in -spread..=spread {
    if progress < 1.0 {
      trace_trail(edit frame, slid.slope, progress + 0.15, F64(degrees), "░", cloud)
    }
  }

  for degrees in -spread..=spread {
    trace_trail(edit frame, slid.slope, progress, F64(degrees), "▒", debris)
  }
}

const sign_width = 15

// `time` is how much of the day has been seen, or none at dawn.
fn draw_sign(edit frame: Frame, now: Season, slope: Slope, selected: Slope, time: Tick?) {
  (x, y) = trail(slope).sign
  (center, below) = cell_of(frame, Point { x, y })
  left = max(min(center - sign_width / 2, frame.columns - sign_width), 0)
  row = max(below - 1, 0)

  // A slope that's like the selected one is marked, since a pit on either says something of both.
  (marker, style) = if time is some(tick)
      and playback.slide_progress(now, slope, tick) is not none {
    ("!", paint.bold(paint.night, if now.is_open(slope) { paint.red } else { paint.white }))
  } else if time is none and slope == selected {
    ("▶", paint.bold(paint.night, paint.gold))
  } else if time is none and slope.is_like(selected) {
    ("≈", paint.bold(paint.gold, paint.panel))
  } else {
    (" ", paint.ink(paint.white, paint.panel))
  }

  frame.put(left, row, "{marker}{slope.number()} {slope.title.pad_end(sign_width - 3)}", style)
  frame.put(left, row + 1, " ".repeat(sign_width), paint.ink(paint.white))
  frame.put_row(left + 1, row + 1, [labels.run_tag(now, slope)])
  if now.pit_on(slope) is some(dug) { frame.put_row(left + 8, row + 1, [labels.pit_tag(dug)]) }

  // A charge adds a line under the sign, or over it at the foot of the map.
  if now.charge_on(slope) is some(fired) {
    words = if fired.slid is none { "fired: no slide" } else { " fired: slid" }
    line = if row + 2 < frame.rows { row + 2 } else { row - 1 }
    frame.put(left, line, words.pad_end(sign_width), paint.ink(paint.gold))
  }
}

const stock_width = 17

fn draw_stock(edit frame: Frame, now: Season) {
  left = frame.columns - stock_width
  frame.put(left, frame.rows - 2, "charges left".pad_end(stock_width), paint.ink(paint.gray))
  frame.put(
    left,
    frame.rows - 1,
    labels.charges_left(now).pad_end(stock_width),
    paint.ink(paint.white),
  )
}

// What's happening on the mountain, and how much of it has been seen.
pub type Scene = dawn | charge_slide(Slide, Tick) | day(Tick)

// Each thing is painted over those before it. So the slide that's being watched covers its run,
// while one that a charge left earlier lies under its run's line, which shows whether that's open.
pub fn draw(edit frame: Frame, now: Season, selected: Slope, scene: Scene) {
  // A tiny terminal leaves the map no room. Painting it anyway would be safe, but wasted work.
  if frame.columns == 0 or frame.rows == 0 { return }

  time: Tick? = if scene is :day(tick) { tick } else { none }

  // The light moves only on the hour, since each move repaints every cell of the map.
  hour = (time else 0) / playback.ticks_per_hour
  draw_ground(edit frame, F64(hour * playback.ticks_per_hour) / F64(playback.last_tick))
  for slid in now.charge_slides() {
    is_watched = scene is :charge_slide(watched, _) and watched.slope == slid.slope
    if not is_watched { draw_slide(edit frame, slid, 1.0) }
  }

  for slope in Slope.all { draw_trail(edit frame, slope, now.is_open(slope)) }
  match scene {
    :dawn => {}
    :charge_slide(slid, tick) => draw_slide(edit frame, slid, playback.progress_after(tick))
    :day(tick) => draw_day(edit frame, now, tick)
  }

  if time is none { draw_stock(edit frame, now) }
  for slope in Slope.all { draw_sign(edit frame, now, slope, selected, time) }
}

fn draw_day(edit frame: Frame, now: Season, tick: Tick) {
  for slope in Slope.all {
    if now.slide_on(slope) is some(slid)
        and playback.slide_progress(now, slope, tick) is some(progress) {
      draw_slide(edit frame, slid, progress)
    } else if now.is_open(slope) and tick < playback.last_tick {
      draw_skiers(edit frame, slope, if now.is_busy() { 4 } else { 2 }, tick)
    }
  }
}
