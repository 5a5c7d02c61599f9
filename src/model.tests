// A slow, plain model of the language, which tries every count. It shares no code with the program.
import random { Rng }

// Stations stand on a line, at stops that are 111 m apart.
pub data Dock { stop: Int, capacity: Int, bikes: Int? }

pub type Amount =
  | halves(Int)
  | field(Text, station: Int?)
  | opposite(Amount)
  | arithmetic(Amount, Text, Amount)
  | around(Text, Amount, stops: Int)

pub type Question =
  | comparing(Amount, Text, Amount)
  | denying(Question)
  | joining(Question, Text, Question)

pub const comparisons: List<Text> = ["<", "<=", "==", "!=", ">=", ">"]

pub fn pick(edit rng: Rng, words: [Text]) -> Text { words[rng.below(words.size)] }

pub fn random_city(edit rng: Rng) -> List<Dock> {
  List.filled_by(4, _ => {
    capacity = rng.below(5)
    bikes: Int? = if rng.below(2) == 0 { none } else { rng.below(capacity + 1) }
    Dock { stop: rng.below(4), capacity, bikes }
  })
}

fn random_amount(edit rng: Rng, depth: Int) -> Amount {
  match rng.below(if depth == 0 { 3 } else { 9 }) {
    0 => :halves(rng.below(9))
    1 => :field(pick(edit rng, ["bikes", "docks", "capacity"]), none)
    2 => :field(pick(edit rng, ["bikes", "docks"]), rng.below(4))
    3 => :opposite(random_amount(edit rng, depth - 1))
    4 | 5 => :around(
      pick(edit rng, ["sum", "min", "max"]),
      random_amount(edit rng, depth - 1),
      rng.below(4),
    )
    else => :arithmetic(
      random_amount(edit rng, depth - 1),
      pick(edit rng, ["+", "-", "*", "/"]),
      random_amount(edit rng, depth - 1),
    )
  }
}

pub fn random_question(edit rng: Rng, depth: Int) -> Question {
  match rng.below(if depth == 0 { 1 } else { 4 }) {
    0 | 1 => :comparing(
      random_amount(edit rng, 3),
      pick(edit rng, comparisons),
      random_amount(edit rng, 1),
    )
    2 => :denying(random_question(edit rng, depth - 1))
    else => :joining(
      random_question(edit rng, depth - 1),
      pick(edit rng, ["and", "or"]),
      random_question(edit rng, depth - 1),
    )
  }
}

pub fn city_file(city: [Dock]) -> Text {
  var text = "name,latitude,longitude,capacity,bikes\n"
  for index, dock in city {
    bikes = if dock.bikes is some(count) { "{count}" } else { "offline" }
    text.add("s{index},0.00{dock.stop},0,{dock.capacity},{bikes}\n")
  }

  text
}

fn Amount.source(self) -> Text {
  match self {
    :halves(count) => "{count / 2}.{count % 2 * 5}"
    :field(name, none) => name
    :field(name, some(station)) => "{name} of \"s{station}\""
    :opposite(inner) => "-{inner.source()}"
    :arithmetic(left, sign, right) => "({left.source()} {sign} {right.source()})"
    :around(name, inner, stops) => "{name}({inner.source()} within {stops * 111 + 50}m)"
  }
}

pub fn Question.source(self) -> Text {
  match self {
    :comparing(left, sign, right) => "{left.source()} {sign} {right.source()}"
    :denying(inner) => "not {inner.source()}"
    :joining(left, word, right) => "({left.source()} {word} {right.source()})"
  }
}

// Every way to fill the offline stations.
pub fn worlds(city: [Dock]) -> List<List<Int>> {
  var all: List<List<Int>> = [[]]
  for dock in city {
    var longer = List<List<Int>>()
    for world in all {
      for count in 0..=dock.capacity {
        if (dock.bikes else count) == count { longer.push(world + [count]) }
      }
    }

    all = longer
  }

  all
}

// A numerator and a positive denominator.
type Value = (Int, Int)

fn calculate(left: Value, sign: Str, right: Value) -> Value? {
  (a, b) = left
  (c, d) = right
  (top, bottom) = match sign {
    "+" | "sum" => (a * d + c * b, b * d)
    "-" => (a * d - c * b, b * d)
    "*" => (a * c, b * d)
    "/" => (a * d * c.sign(), b * c.abs())
    "min" => if a * d < c * b { left } else { right }
    "max" => if a * d > c * b { left } else { right }
    else => panic("no such operator")
  }

  if bottom == 0 { return none }
  common = top.abs().gcd(bottom)
  (top / common, bottom / common)
}

fn Amount.value(self, city: [Dock], world: [Int], here: Int) -> Value? {
  match self {
    :halves(count) => (count, 2)
    :field(name, station) => {
      at = station else here
      if name == "bikes" { return (world[at], 1) }
      (city[at].capacity - if name == "docks" { world[at] } else { 0 }, 1)
    }
    :opposite(inner) => calculate((0, 1), "-", try inner.value(city, world, here))
    :arithmetic(left, sign, right) =>
      calculate(try left.value(city, world, here), sign, try right.value(city, world, here))
    :around(name, inner, stops) => {
      var total: Value? = if name == "sum" { (0, 1) } else { none }
      for other, dock in city {
        if other == here or (dock.stop - city[here].stop).abs() > stops { continue }
        value = try inner.value(city, world, other)
        total = if total is some(before) { calculate(before, name, value) } else { value }
      }

      total
    }
  }
}

pub fn Question.holds(self, city: [Dock], world: [Int], here: Int) -> Bool {
  match self {
    :denying(inner) => not inner.holds(city, world, here)
    :joining(left, "and", right) => left.holds(city, world, here) and right.holds(city, world, here)
    :joining(left, _, right) => left.holds(city, world, here) or right.holds(city, world, here)
    :comparing(left, sign, right) => {
      (a, b) = left.value(city, world, here) else return false
      (c, d) = right.value(city, world, here) else return false
      if a * d == c * b { return sign is "<=" | "==" | ">=" }
      if a * d < c * b { sign is "<" | "<=" | "!=" } else { sign is ">" | ">=" | "!=" }
    }
  }
}

// The stations whose count, changed alone, can change the answer.
pub fn Question.deciders(self, city: [Dock], here: Int) -> List<Int> {
  var found = Set<Int>()
  for world in worlds(city) {
    answer = @holds(city, world, here)
    for station, dock in city {
      if dock.bikes is not none or world[station] == 0 or found.has(station) { continue }
      var fewer = copy world
      fewer[station] -= 1
      if @holds(city, fewer, here) != answer { found.add(station) }
    }
  }

  found.keys().sorted()
}
