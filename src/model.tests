// A slow, plain model of the language, which tries every count. It shares no code with the program.

// A location is in thousandths of a degree, which are 111 m from north to south.
pub data Dock { north: Int, east: Int, capacity: Int, bikes: Int? }

pub type Amount =
  | halves(Int)
  | field(Text, station: Int?)
  | opposite(Amount)
  | arithmetic(Amount, Text, Amount)
  | around(Text, Amount, meters: Int)
  | among(Text, Amount, meters: Int, filter: Question)
  | counting(meters: Int, filter: Question?)

pub type Question =
  | comparing(Amount, Text, Amount)
  | denying(Question)
  | joining(Question, Text, Question)

fn degrees(thousandths: Int) -> F64 { F64(thousandths) / 1000.0 }

// A point on a sphere of radius 1.
fn Dock.point(self) -> (F64, F64, F64) {
  north = degrees(@north).to_radians()
  east = degrees(@east).to_radians()
  (north.cos() * east.cos(), north.cos() * east.sin(), north.sin())
}

// This goes by the straight line through the Earth, where the program goes by the haversine.
pub fn Dock.meters_to(self, other: Dock) -> F64 {
  (x, y, z) = @point()
  (u, v, w) = other.point()
  chord = ((x - u).powi(2) + (y - v).powi(2) + (z - w).powi(2)).sqrt()
  2.0 * 6_371_008.8 * (chord / 2.0).asin()
}

pub fn city_file(city: [Dock]) -> Text {
  var text = "name,latitude,longitude,capacity,bikes\n"
  for index, dock in city {
    bikes = if dock.bikes is some(count) { "{count}" } else { "offline" }
    text.add("s{index},{degrees(dock.north)},{degrees(dock.east)},{dock.capacity},{bikes}\n")
  }

  text
}

// Whether to bracket every binary operator, or only where README.md's order of binding needs it.
pub type Brackets = everywhere | where_needed

table tightness(operator: Str) -> Int {
  "or"       => 1
  "and"      => 2
  "not"      => 3
  "+" or "-" => 4
  "*" or "/" => 5
  else       => 6
}

// `needed` is how tightly an operator has to bind to go without brackets here.
fn Brackets.around(self, left: Str, operator: Str, right: Str, needed: Int) -> Text {
  text = "{left} {operator} {right}"
  if self is :everywhere or tightness(operator) < needed { "({text})" } else { text }
}

fn Amount.source(self, brackets: Brackets, needed: Int = 0) -> Text {
  match self {
    :halves(count) => "{count / 2}.{count % 2 * 5}"
    :field(name, none) => name
    :field(name, some(station)) => "{name} of \"s{station}\""
    :opposite(inner) => "-{inner.source(brackets, tightness("negative"))}"
    :arithmetic(left, sign, right) => brackets.around(
      left.source(brackets, tightness(sign)),
      sign,
      right.source(brackets, tightness(sign) + 1),
      needed,
    )
    :around(name, inner, meters) => "{name}({inner.source(brackets)} within {radius(meters)})"
    :among(name, inner, meters, filter) =>
      "{name}({inner.source(brackets)} within {radius(meters)} where {filter.source(brackets)})"
    :counting(meters, none) => "count(stations within {radius(meters)})"
    :counting(meters, some(filter)) =>
      "count(stations within {radius(meters)} where {filter.source(brackets)})"
  }
}

fn radius(meters: Int) -> Text {
  if meters % 2 == 0 { "{meters}m" } else { "{F64(meters) / 1000.0}km" }
}

pub fn Question.source(self, brackets: Brackets, needed: Int = 0) -> Text {
  match self {
    :comparing(left, sign, right) => "{left.source(brackets)} {sign} {right.source(brackets)}"
    :denying(inner) => "not {inner.source(brackets, tightness("not"))}"
    :joining(left, word, right) => brackets.around(
      left.source(brackets, tightness(word)),
      word,
      right.source(brackets, tightness(word) + 1),
      needed,
    )
  }
}

// Every way to fill the offline stations.
fn worlds(city: [Dock]) -> List<List<Int>> {
  var all: List<List<Int>> = [[]]
  for dock in city {
    var longer = List<List<Int>>()
    for world in all {
      for count in 0..=dock.capacity {
        if (dock.bikes else count) == count { longer.push(world + [count]) }
      }
    }

    all = longer
  }

  all
}

// The worlds in which the offline stations fill up one bike at a time. On the way, an aggregate of
// their bikes or docks takes every value that it can.
pub fn filling_up(city: [Dock]) -> List<List<Int>> {
  var world = city.map(dock => dock.bikes else 0)
  var worlds: List<List<Int>> = [world]
  for index, dock in city {
    while dock.bikes is none and world[index] < dock.capacity {
      world[index] += 1
      worlds.push(world)
    }
  }

  worlds
}

// A numerator and a positive denominator.
type Value = (i128, i128)

fn gcd(a: i128, b: i128) -> i128 {
  if b == 0 { a } else { gcd(b, a % b) }
}

fn calculate(left: Value, sign: Str, right: Value) -> Value? {
  (a, b) = left
  (c, d) = right
  (top, bottom) = match sign {
    "+" | "sum" => (a * d + c * b, b * d)
    "-" => (a * d - c * b, b * d)
    "*" => (a * c, b * d)
    "/" => if c < 0 { (-a * d, -b * c) } else { (a * d, b * c) }
    "min" => if a * d < c * b { left } else { right }
    "max" => if a * d > c * b { left } else { right }
    else => panic("no such operator")
  }

  if bottom == 0 { return none }
  common = gcd(max(top, -top), bottom)
  (top / common, bottom / common)
}

fn neighbors(city: [Dock], here: Int, meters: Int) -> List<Int> {
  var found = List<Int>()
  for other, dock in city {
    if other != here and dock.meters_to(city[here]) <= F64(meters) { found.push(other) }
  }

  found
}

fn Amount.value(self, city: [Dock], world: [Int], here: Int) -> Value? {
  match self {
    :halves(count) => (count, 2)
    :field(name, station) => {
      at = station else here
      if name == "bikes" { return (world[at], 1) }
      (city[at].capacity - if name == "docks" { world[at] } else { 0 }, 1)
    }
    :opposite(inner) => calculate((0, 1), "-", try inner.value(city, world, here))
    :arithmetic(left, sign, right) =>
      calculate(try left.value(city, world, here), sign, try right.value(city, world, here))
    :around(name, inner, meters) => inner.over(name, neighbors(city, here, meters), city, world)
    :among(name, inner, meters, filter) => {
      passing = neighbors(city, here, meters).filter(other => filter.holds(city, world, other))
      inner.over(name, passing, city, world)
    }
    :counting(meters, none) => (neighbors(city, here, meters).size, 1)
    :counting(meters, some(filter)) =>
      (neighbors(city, here, meters).count(other => filter.holds(city, world, other)), 1)
  }
}

fn Amount.over(self, name: Str, stations: [Int], city: [Dock], world: [Int]) -> Value? {
  if name == "avg" {
    return calculate(try @over("sum", stations, city, world), "/", (stations.size, 1))
  }

  var total: Value? = if name == "sum" { (0, 1) } else { none }
  for other in stations {
    value = try @value(city, world, other)
    total = if total is some(before) { calculate(before, name, value) } else { value }
  }

  total
}

// The least and the greatest that the amount can be, as quotients, if it ever has a value.
pub fn Amount.extremes(self, city: [Dock], here: Int) -> List<Amount> {
  var values = worlds(city).filter_map(world => @value(city, world, here))
  if values.is_empty() { return [] }
  values.sort_with((x, y) => x.0 * y.1 < y.0 * x.1)
  [values[0], values[values.size - 1]].map(((top, bottom)) => {
    size = Amount.arithmetic(:halves(Int(max(top, -top))), "/", :halves(Int(bottom)))
    if top < 0 { :opposite(size) } else { size }
  })
}

pub fn Question.holds(self, city: [Dock], world: [Int], here: Int) -> Bool {
  match self {
    :denying(inner) => not inner.holds(city, world, here)
    :joining(left, "and", right) => left.holds(city, world, here) and right.holds(city, world, here)
    :joining(left, _, right) => left.holds(city, world, here) or right.holds(city, world, here)
    :comparing(left, sign, right) => {
      (a, b) = left.value(city, world, here) else return false
      (c, d) = right.value(city, world, here) else return false
      if a * d == c * b { return sign is "<=" | "==" | ">=" }
      if a * d < c * b { sign is "<" | "<=" | "!=" } else { sign is ">" | ">=" | "!=" }
    }
  }
}

// The answer in each of the worlds.
pub fn Question.answers(self, city: [Dock], here: Int) -> List<Bool> {
  worlds(city).map(world => @holds(city, world, here))
}

// The stations whose count, changed alone, can change the answer.
pub fn Question.deciders(self, city: [Dock], here: Int) -> List<Int> {
  var found = Set<Int>()
  for world in worlds(city) {
    answer = @holds(city, world, here)
    for station, dock in city {
      if dock.bikes is not none or world[station] == 0 or found.has(station) { continue }
      var fewer = copy world
      fewer[station] -= 1
      if @holds(city, fewer, here) != answer { found.add(station) }
    }
  }

  found.keys().sorted()
}

// Whether the amount looks at a station's bikes or docks at all.
fn Amount.reads(self, station: Int, city: [Dock], here: Int) -> Bool {
  match self {
    :halves(_) => false
    :field(name, at) => name != "capacity" and (at else here) == station
    :opposite(inner) => inner.reads(station, city, here)
    :arithmetic(left, _, right) =>
      left.reads(station, city, here) or right.reads(station, city, here)
    :around(_, inner, meters) =>
      neighbors(city, here, meters).any(other => inner.reads(station, city, other))
    :among(_, inner, meters, filter) => neighbors(city, here, meters)
      .any(other => inner.reads(station, city, other) or filter.reads(station, city, other))
    :counting(_, none) => false
    :counting(meters, some(filter)) =>
      neighbors(city, here, meters).any(other => filter.reads(station, city, other))
  }
}

pub fn Question.reads(self, station: Int, city: [Dock], here: Int) -> Bool {
  match self {
    :denying(inner) => inner.reads(station, city, here)
    :joining(left, _, right) => left.reads(station, city, here) or right.reads(station, city, here)
    :comparing(left, _, right) =>
      left.reads(station, city, here) or right.reads(station, city, here)
  }
}
