// The weather log. The newest day is at the top, as the newest snow is in a pit, and each kind of
// weather has the color of the layer that it leaves.
import extra/tui { Frame, Run }
import ./calendar { Day }
import ./mountain { Slope }
import ./paint { run, strong }
import ./season { Season }
import ./snow { Layer }
import ./weather { Weather }

pub const width = 28
const heading_rows = 2

// Draws the log from the day `top` backward. If there's a layer in `focus`, it marks the days that
// made it, and scrolls to them.
pub fn draw(edit frame: Frame, now: Season, top: Day, focus: (Layer, Slope)?) {
  newest = if focus is some((layer, _)) {
    min(layer.last_day + frame.rows / 3, now.day)
  } else {
    top
  }

  frame.put_row(1, 0, [strong("Weather log"), run(" at 2,400 m", paint.gray)])
  frame.put(1, 1, "       sky      wind    °C", paint.ink(paint.gray))
  for row in 0..min(frame.rows - heading_rows, newest + 1) {
    day = newest - row
    frame.put_row(1, heading_rows + row, entry(now.log()[day], day, is_today: day == now.day))
    if focus is some((layer, slope)) and layer.is_from(day, now.log()[day].on(slope)) {
      frame.put(0, heading_rows + row, "▌", paint.ink(paint.gold))
    }
  }
}

fn entry(report: Weather, day: Day, is_today: Bool) -> List<Run> {
  date = calendar.date(day).pad_end(7)
  wind = "{report.wind_from.title.pad_end(2)} {report.wind}".pad_end(7)
  [
    if is_today { strong(date, paint.gold) } else { run(date, paint.gray) },
    sky(report),
    run(wind, if report.wind > weather.drifting_wind { paint.wind_slab } else { paint.gray }),
    run("{report.temperature}".pad_start(3), paint.gray),
  ]
}

// Frost is judged on a shady slope, and the sun on one that faces south.
fn sky(report: Weather) -> Run {
  (words, color) = if report.is_rain() {
    ("rain {report.snowfall}", paint.crust)
  } else if report.snowfall > 0 {
    ("snow {report.snowfall}", paint.white)
  } else if report.on(:raven_chute).surface is :frosts {
    ("frost", paint.sugar)
  } else if report.on(:solarium).surface is :melts {
    ("sun", paint.crust)
  } else {
    (if report.is_clear { "clear" } else { "cloud" }, paint.gray)
  }

  run(words.pad_end(9), color)
}

test "an entry names the weather that matters to the snow" {
  expect sky(Weather { snowfall: 12 }).text.trim() == "snow 12"
  expect sky(Weather { snowfall: 12, temperature: 2 }).text.trim() == "rain 12"
  expect sky(Weather { is_clear: true, temperature: -12 }).text.trim() == "frost"
  expect sky(Weather { is_clear: true, temperature: -2 }).text.trim() == "sun"
  expect sky(Weather {}).text.trim() == "cloud"
}

test "each row shows the weather of its own date" (seed: Int) {
  var frame = Frame.new((width, 30))
  draw(edit frame, Season.new(seed), calendar.opening_day, none)
  rows = frame.text().lines()
  for day, report in weather.winter(seed)[..calendar.opening_day + 1] {
    row = rows[heading_rows + calendar.opening_day - day].words().list().join(" ")
    expect row.starts_with("{calendar.date(day)} ")
    expect row.ends_with(" {report.wind_from.title} {report.wind} {report.temperature}")
    if report.snowfall > 0 {
      expect row.contains(
        "{if report.temperature >= 1 { "rain" } else { "snow" }} {report.snowfall} "
      )
    }
  }
}
