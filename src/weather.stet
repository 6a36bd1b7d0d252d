// A winter's weather, and what it brings to each slope.
import random { Rng }
import ./calendar
import ./mountain { Compass, Slope }

type Snowfall = Int where 0 <= it <= 60
type Temperature = Int where -30 <= it <= 10
type WindSpeed = Int where 0 <= it <= 100

// The 24 hours before a dawn, as the station at 2,400 m recorded them.
pub data Weather {
  snowfall: Snowfall = 0,         // In cm. Where it's warm enough, it comes as rain.
  temperature: Temperature = -5,  // In degrees Celsius.
  wind: WindSpeed = 0,            // In km/h.
  wind_from: Compass = :west,
  is_clear: Bool = false,
}

// The same 24 hours, as one slope got them.
pub data SlopeWeather {
  snow: Size = 0,  // In cm.
  rain: Size = 0,  // In mm, each of which weighs as much as a cm of snow.
  drift: Int = 0,  // The cm of loose snow that the wind could bring. It's negative for a scouring.
  surface: Surface = :unchanged,
}

pub type Surface = unchanged | melts | frosts

const station_height = 2400
const rain_temperature = 1
const frost_temperature = -9

// The wind moves no snow until it's faster than this.
pub const drifting_wind = 25

pub fn Weather.is_rain(self) -> Bool { @snowfall > 0 and @temperature >= rain_temperature }

// What a slope gets of the wind's snow, by how many eighths of a turn it faces away from the wind.
const drift_percent = [-50, -25, 25, 75, 100]

// Higher slopes are colder, snowier and windier. The wind strips those that face it and loads those
// that face away, and the sun warms those that face south.
pub fn Weather.on(self, slope: Slope) -> SlopeWeather {
  // A slope gets snow or rain exactly when the log has some.
  claim (result.snow + result.rain > 0) == (@snowfall > 0)

  // Sugar needs a cold, clear night, and a crust needs sun or rain.
  claim if result.surface is :frosts { @is_clear and @temperature < 0 }
  claim if result.surface is :melts { @is_clear or result.rain > 0 }

  // A breeze moves nothing. A wind never loads a slope that faces it, or strips one in its lee.
  claim if @wind <= 20 { result.drift == 0 }
  claim if slope.aspect.turns_to(@wind_from) <= 1 { result.drift <= 0 } else { result.drift >= 0 }

  climb = slope.height - station_height
  temperature = @temperature - climb / 150
  fall = @snowfall * (100 + climb / 20) / 100
  if fall > 0 and temperature >= rain_temperature {
    return SlopeWeather { rain: fall, surface: :melts }
  }

  wind = @wind * (100 + climb / 20) / 100
  carried = max(wind - drifting_wind, 0) / 2
  SlopeWeather {
    snow: fall,
    drift: carried * drift_percent[slope.aspect.turns_to(@wind_from)] / 100,
    surface: if @is_clear { under_clear_sky(temperature + slope.aspect.sun) } else { :unchanged },
  }
}

// On any day, similar slopes get much the same weather.
pub proof fn similar_slopes_share_weather(day: Weather, one: Slope, other: Slope) {
  require one.is_like(other)

  // One never gets over a quarter more snow or rain than the other.
  claim (day.on(one).snow + day.on(one).rain) * 4 <= (day.on(other).snow + day.on(other).rain) * 5

  // One never melts while the other grows sugar.
  claim not (day.on(one).surface is :melts and day.on(other).surface is :frosts)
}

fn under_clear_sky(temperature: Int) -> Surface {
  if temperature >= 0 { return :melts }
  if temperature <= frost_temperature { :frosts } else { :unchanged }
}

// Weather comes in spells, which last from `shortest` to `longest` days.
table Spell  | shortest: Int | longest: Int {
  storm      | 2             | 3
  flurries   | 1             | 3
  gale       | 1             | 2
  sunshine   | 2             | 4
  cold_snap  | 2             | 5
  big_freeze | 6             | 8
  thaw       | 1             | 1
}

// Every winter starts by laying a base, freezing it to sugar in December, and then burying that.
const first_spells: List<Spell> = [
  :storm,
  :sunshine,
  :storm,
  :flurries,
  :big_freeze,
  :flurries,
  :storm,
]

// A spell that's listed twice is twice as likely.
table next_spells(spell: Spell) -> List<Spell> {
  :storm                    => [:gale, :sunshine, :sunshine, :cold_snap, :cold_snap, :flurries]
  :flurries                 => [:storm, :storm, :gale, :sunshine, :cold_snap]
  :gale                     => [:storm, :sunshine, :cold_snap, :flurries]
  :sunshine                 => [:storm, :storm, :flurries, :flurries, :thaw]
  :cold_snap or :big_freeze => [:storm, :storm, :flurries]
  :thaw                     => [:storm, :cold_snap]
}

const winds: List<Compass> = [
  :west,
  :west,
  :southwest,
  :southwest,
  :south,
  :northwest,
  :north,
  :east,
]

fn pick<T: Copy>(edit rng: Rng, choices: [T]) -> T { choices[rng.below(choices.size)] }

// The ranges that a day of a spell is drawn from.
data Climate { snowfall: (Int, Int) = (0, 0), temperature: (Int, Int), wind: (Int, Int) }

table climate(spell: Spell) -> Climate {
  :storm      => Climate { snowfall: (6, 22), temperature: (-9, -2), wind: (15, 60) }
  :flurries   => Climate { snowfall: (0, 6), temperature: (-10, -3), wind: (5, 25) }
  :gale       => Climate { snowfall: (0, 3), temperature: (-11, -4), wind: (50, 75) }
  :sunshine   => Climate { temperature: (-5, -1), wind: (0, 15) }
  :cold_snap  => Climate { temperature: (-13, -8), wind: (0, 15) }
  :big_freeze => Climate { temperature: (-16, -11), wind: (0, 10) }
  :thaw       => Climate { snowfall: (6, 14), temperature: (1, 3), wind: (15, 35) }
}

fn day_of(spell: Spell, wind_from: Compass, edit rng: Rng) -> Weather {
  ranges = climate(spell)
  Weather {
    snowfall: rng.between(ranges.snowfall.0, ranges.snowfall.1),
    temperature: rng.between(ranges.temperature.0, ranges.temperature.1),
    wind: rng.between(ranges.wind.0, ranges.wind.1),
    wind_from,
    is_clear: spell is :sunshine | :cold_snap | :big_freeze,
  }
}

// Returns the weather for every day of a winter. The same seed gives the same winter.
pub fn winter(seed: Int) -> List<Weather> {
  claim result.size == calendar.closing_day + 1

  var rng = random.new(seed), days = List<Weather>(), spell = first_spells[0], spells_done = 0
  while days.size <= calendar.closing_day {
    wind_from = pick(edit rng, winds)
    length = rng.between(spell.shortest, spell.longest)
    for _ in 0..length { days.push(day_of(spell, wind_from, edit rng)) }

    spells_done += 1
    spell = first_spells.get(spells_done) else pick(edit rng, next_spells(spell))
  }

  days.truncate(calendar.closing_day + 1)
  days
}
