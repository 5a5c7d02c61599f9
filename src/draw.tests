// Draws random cities and conditions, for tests to put to both the program and the model.
import random { Rng }
import ./model { Amount, Dock, Question }

pub const aggregates: List<Text> = ["sum", "min", "max", "avg"]
pub const comparisons: List<Text> = ["<", "<=", "==", "!=", ">=", ">"]
pub const inequalities: List<Text> = ["<", "<=", ">=", ">"]

pub fn pick(edit rng: Rng, words: [Text]) -> Text { words[rng.below(words.size)] }

// Stations on a grid of 4 by 4, which may cross the equator or the date line, or be near a pole.
pub fn random_places(edit rng: Rng, count: Size) -> List<Dock> {
  south_edge = [-2, 37_790, 60_000, -75_000, 89_900][rng.below(5)]
  west_edge = [-2, -122_400, 179_998][rng.below(3)]
  List.filled_by(count, _ => {
    east = west_edge + rng.below(4)
    Dock {
      north: south_edge + rng.below(4),
      east: if east > 180_000 { east - 360_000 } else { east },
      capacity: rng.below(if rng.below(3) == 0 { 31 } else { 5 }),
      bikes: none,
    }
  })
}

// Up to seven stations, with few enough ways to fill the offline ones that all can be tried.
pub fn random_city(edit rng: Rng) -> List<Dock> {
  var city = random_places(edit rng, 1 + rng.below(7)), ways = 1
  for edit dock in city {
    if rng.below(2) == 0 and ways * (dock.capacity + 1) <= 625 {
      ways *= dock.capacity + 1
    } else {
      dock.bikes = rng.below(dock.capacity + 1)
    }
  }

  city
}

pub fn random_radius(edit rng: Rng) -> Int { max(rng.below(550) - 50, 0) }

pub fn random_amount(edit rng: Rng, stations: Size, depth: Int) -> Amount {
  match rng.below(if depth == 0 { 3 } else { 11 }) {
    0 => :halves(rng.below(9))
    1 => :field(pick(edit rng, ["bikes", "docks", "capacity"]), none)
    2 => :field(pick(edit rng, ["bikes", "docks", "capacity"]), rng.below(stations))
    3 => :opposite(random_amount(edit rng, stations, depth - 1))
    4 | 5 => :around(
      pick(edit rng, aggregates),
      random_amount(edit rng, stations, depth - 1),
      random_radius(edit rng),
    )
    6 | 7 => random_filtered(
      edit rng,
      random_amount(edit rng, stations, depth - 1),
      random_filter(edit rng, stations, depth - 1),
    )
    else => :arithmetic(
      random_amount(edit rng, stations, depth - 1),
      pick(edit rng, ["+", "-", "*", "/"]),
      random_amount(edit rng, stations, depth - 1),
    )
  }
}

// A filtered sum, minimum, maximum or average of the amount, or else a count.
fn random_filtered(edit rng: Rng, amount: Amount, filter: Question) -> Amount {
  meters = random_radius(edit rng)
  match rng.below(9) {
    0 => :counting(meters, none)
    1 | 2 => :counting(meters, filter)
    else => :among(pick(edit rng, aggregates), amount, meters, filter)
  }
}

fn random_filter(edit rng: Rng, stations: Size, depth: Int) -> Question {
  first = Question.comparing(
    random_amount(edit rng, stations, depth),
    pick(edit rng, comparisons),
    random_amount(edit rng, stations, 0),
  )
  match rng.below(5) {
    0 => :denying(first)
    1 => :joining(first, pick(edit rng, ["and", "or"]), random_filter(edit rng, stations, 0))
    else => first
  }
}

// An amount that reads no station but the one that's being looked at.
fn random_local_amount(edit rng: Rng, depth: Int) -> Amount {
  match rng.below(if depth == 0 { 3 } else { 6 }) {
    0 => :halves(rng.below(9))
    1 | 2 => :field(pick(edit rng, ["bikes", "bikes", "docks", "capacity"]), none)
    else => :arithmetic(
      random_local_amount(edit rng, depth - 1),
      pick(edit rng, ["+", "-", "*", "/"]),
      random_local_amount(edit rng, depth - 1),
    )
  }
}

fn random_local_question(edit rng: Rng, depth: Int) -> Question {
  match rng.below(if depth == 0 { 1 } else { 5 }) {
    0 | 1 => :comparing(
      random_local_amount(edit rng, 1),
      pick(edit rng, comparisons),
      random_local_amount(edit rng, 1),
    )
    2 => :denying(random_local_question(edit rng, depth - 1))
    else => :joining(
      random_local_question(edit rng, depth - 1),
      pick(edit rng, ["and", "or"]),
      random_local_question(edit rng, depth - 1),
    )
  }
}

pub fn random_plain_amount(edit rng: Rng) -> Amount {
  random_filtered(edit rng, random_local_amount(edit rng, 2), random_local_question(edit rng, 2))
}

// An amount that's built from just these fields and operators, with no negative number in it.
pub fn random_amount_of(edit rng: Rng, fields: [Text], operators: [Text], depth: Int) -> Amount {
  match rng.below(if depth == 0 { 3 } else { 9 }) {
    0 => :halves(rng.below(9))
    1 | 2 => :field(pick(edit rng, fields), none)
    3 | 4 | 5 => :around(
      pick(edit rng, aggregates),
      random_amount_of(edit rng, fields, operators, depth - 1),
      random_radius(edit rng),
    )
    else => :arithmetic(
      random_amount_of(edit rng, fields, operators, depth - 1),
      pick(edit rng, operators),
      random_amount_of(edit rng, fields, operators, depth - 1),
    )
  }
}

pub fn random_question(edit rng: Rng, stations: Size, depth: Int) -> Question {
  match rng.below(if depth == 0 { 1 } else { 5 }) {
    0 | 1 => :comparing(
      random_amount(edit rng, stations, 3),
      pick(edit rng, comparisons),
      random_amount(edit rng, stations, 1),
    )
    2 => :denying(random_question(edit rng, stations, depth - 1))
    else => :joining(
      random_question(edit rng, stations, depth - 1),
      pick(edit rng, ["and", "or"]),
      random_question(edit rng, stations, depth - 1),
    )
  }
}

// Compares a plain number, on either side, with a known one that may have no value.
pub fn random_plain_question(edit rng: Rng) -> Question {
  plain = random_plain_amount(edit rng)
  known = if rng.below(2) == 0 {
    Amount.arithmetic(:halves(rng.below(24)), "-", :halves(4))
  } else {
    random_amount_of(edit rng, ["capacity"], ["+", "-", "*", "/"], 1)
  }

  sign = pick(edit rng, inequalities)
  if rng.below(2) == 0 { :comparing(plain, sign, known) } else { :comparing(known, sign, plain) }
}

pub fn random_field(edit rng: Rng) -> Amount { :field(pick(edit rng, ["bikes", "docks"]), none) }

fn random_aggregate(edit rng: Rng, names: [Text]) -> Amount {
  divisor = Amount.arithmetic(:field("capacity", none), "+", :halves(2))
  field = random_field(edit rng)
  inner: Amount = if rng.below(2) == 0 { field } else { :arithmetic(field, "/", divisor) }
  :around(pick(edit rng, names), inner, random_radius(edit rng))
}

fn random_inequality(edit rng: Rng, amount: Amount) -> Question {
  limit = Amount.arithmetic(:halves(rng.below(9)), "-", :halves(2))
  question = Question.comparing(amount, pick(edit rng, inequalities), limit)
  if rng.below(4) == 0 { :denying(question) } else { question }
}

// Once like terms are collected, each count appears once. It may push either way.
pub fn random_one_way_question(edit rng: Rng) -> Question {
  own = random_field(edit rng)
  nearby: Amount = if rng.below(2) == 0 {
    random_aggregate(edit rng, aggregates)
  } else {
    inner = random_aggregate(edit rng, ["sum", "avg"])
    :arithmetic(inner, "-", random_aggregate(edit rng, ["sum", "avg"]))
  }

  if rng.below(2) == 0 {
    left = random_inequality(edit rng, own)
    return :joining(left, pick(edit rng, ["and", "or"]), random_inequality(edit rng, nearby))
  }

  total = random_aggregate(edit rng, aggregates)
  positive = Amount.arithmetic(own, "+", :halves(2))
  factor: Amount = if rng.below(2) == 0 { positive } else { :opposite(positive) }
  random_inequality(edit rng, match rng.below(2) {
    0 => :arithmetic(nearby, pick(edit rng, ["+", "-"]), own)
    else => :arithmetic(total, pick(edit rng, ["*", "/"]), factor)
  })
}
