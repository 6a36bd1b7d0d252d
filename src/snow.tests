import ./calendar
import ./mountain { Slope }
import ./weather

const quiet = SlopeWeather {}
const frost = SlopeWeather { surface: :frosts }

fn snowfall(snow: Size) -> SlopeWeather { SlopeWeather { snow } }

fn after(days: [SlopeWeather]) -> Snowpack {
  var pack = Snowpack {}
  for today, got in days { pack.weather(today, got) }
  pack
}

fn grains(pack: Snowpack) -> List<Grain> { pack.layers.map(layer => layer.grain) }

test "each kind of weather leaves its own layer, in order" {
  pack = after([
    snowfall(20),
    SlopeWeather { surface: :melts },
    frost,
    frost,
    SlopeWeather { snow: 5, drift: 10 },
  ])
  expect grains(pack) == [:settled, :crust, :sugar, :wind_slab]  // The powder is four days old.
  expect pack.layers[2].first_day == 2 and pack.layers[2].last_day == 3
  expect pack.buried_on(2) == 4 and pack.buried_on(3) is none
  expect pack.depth_above(1) == 9
}

test "the wind moves only loose snow" {
  gale = SlopeWeather { drift: 15 }
  expect grains(after([snowfall(16), gale])) == [:powder, :wind_slab]
  expect grains(after([snowfall(16), SlopeWeather { surface: :melts }, gale])) == [:powder, :crust]
  expect after([snowfall(16), SlopeWeather { drift: -5 }]).depth() == 9
  expect after([frost, snowfall(8), SlopeWeather { drift: -20 }]).depth() == 1
  expect after([SlopeWeather { snow: 10, drift: -4 }]).depth() == 6
}

test "rain weakens what it falls on, and leaves a crust" {
  pack = after([snowfall(20), SlopeWeather { rain: 10, surface: :melts }])
  expect grains(pack) == [:powder, :crust] and pack.layers[0].bond == 60
}

test "a storm's powder settles into one layer within a week" {
  pack = after([snowfall(20), snowfall(20), frost] + List.filled(6, quiet))
  expect grains(pack) == [:settled, :sugar]
  expect pack.layers[0].first_day == 0 and pack.layers[0].last_day == 1
}

test "powder that's left on the surface stops sinking" {
  expect after([snowfall(30)] + List.filled(30, quiet)).depth() == 19
}

test "sugar from a long frost stays weak for months, and a new storm wakes it" {
  early = List.filled(7, frost) + [snowfall(30)] + List.filled(60, quiet)
  expect after(early).layers[0].grain == :sugar and after(early).layers[0].bond == 105
  expect after(early + [snowfall(30)]).layers[0].bond == 50
}

test "sugar from one night heals" {
  expect not grains(after([frost, snowfall(30)] + List.filled(25, quiet))).has(:sugar)
}

test "two layers are the same one if they have the same grain and share a day" {
  sugar = Layer { grain: :sugar, depth: 3, bond: 50, first_day: 10, last_day: 12 }
  spans = [(7, 9), (8, 10), (11, 11), (12, 14), (13, 15)]
  expect spans.map(((first_day, last_day)) => sugar.matches(Layer { ..sugar, first_day, last_day }))
    == [false, true, true, true, false]
  expect not sugar.matches(Layer { ..sugar, grain: :crust })
}

test "every layer is dated in order, by days whose weather could have made it" (seed: Int) {
  days = weather.winter(seed)
  for slope in Slope.all {
    got = days.map(day => day.on(slope))
    pack = after(got)
    for at, layer in pack.layers {
      expect layer.first_day <= layer.last_day <= (pack.buried_on(at) else calendar.closing_day)
      made = got[layer.last_day]
      expect match layer.grain {
        :powder => made.snow > 0 or made.drift > 0
        :wind_slab => made.drift > 0
        :crust => made.surface is :melts
        :sugar => made.surface is :frosts
        :settled => made != quiet
      }
    }
  }
}
