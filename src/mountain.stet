// The Ravenhorn, an invented peak with nine runs around it.

// `sun` is how many degrees a clear day warms snow that faces this way.
pub table Compass | title: Str | sun: Int {
  north           | "N"        | 0
  northeast       | "NE"       | 1
  east            | "E"        | 3
  southeast       | "SE"       | 6
  south           | "S"        | 8
  southwest       | "SW"       | 6
  west            | "W"        | 3
  northwest       | "NW"       | 1
}

// Counts the eighths of a turn between two directions, the short way round.
pub fn Compass.turns_to(self, other: Compass) -> Int {
  claim 0 <= result <= 4

  apart = (Int(self) - Int(other)).abs()
  min(apart, 8 - apart)
}

pub table Pitch | title: Str {
  mellow        | "mellow"
  steep         | "steep"
  sheer         | "sheer"
}

// `height` is in meters, and `takings` is in dollars for an ordinary day.
pub table Slope | title: Str     | aspect: Compass | height: Int | pitch: Pitch | takings: Int {
  raven_chute   | "Raven Chute"  | :north          | 2800        | :sheer       | 3000
  icebox        | "Icebox"       | :north          | 2400        | :steep       | 2000
  cornice_bowl  | "Cornice Bowl" | :northeast      | 2800        | :steep       | 4000
  larch_glades  | "Larch Glades" | :east           | 2600        | :steep       | 2000
  sunrise_face  | "Sunrise Face" | :southeast      | 2700        | :steep       | 3000
  solarium      | "Solarium"     | :south          | 2600        | :steep       | 1000
  last_light    | "Last Light"   | :southwest      | 2500        | :steep       | 1000
  gale_ridge    | "Gale Ridge"   | :west           | 2700        | :sheer       | 3000
  owl_woods     | "Owl Woods"    | :northwest      | 2400        | :mellow      | 1000
}

pub const slope_count = 9

// The number on the map, which is also the key that chooses the slope.
pub fn Slope.number(self) -> Int { Int(self) + 1 }

// Whether two different slopes are close enough in height and exposure to get much the same snow.
pub fn Slope.is_like(self, other: Slope) -> Bool {
  self != other and @aspect.turns_to(other.aspect) <= 1 and (@height - other.height).abs() <= 400
}

expect Slope.all.size == slope_count
expect Compass.north.turns_to(:northwest) == 1 and Compass.east.turns_to(:west) == 4

test "every slope is like at least two others, and unlike most" {
  slope = each(Slope.all)
  expect 2 <= Slope.all.count(other => slope.is_like(other)) <= 4
}

test "these are the slopes that face within 45 degrees and lie within 400 m of each other" {
  alike = Slope.all.map(
    slope => Slope.all.filter(other => slope.is_like(other)).map(other => other.number())
  )
  expect "{alike}"
    == "[[2, 3, 9], [1, 3, 9], [1, 2, 4], [3, 5], [4, 6], [5, 7], [6, 8], [7, 9], [1, 2, 8]]"
}
