// Compares the whole path from the two files to the verdicts with the plain model.
import random
import ./draw
import ./model { Amount, Brackets, Dock, Question }
import ./parser
import ./verdict { Doubt }

fn outcomes_of(
  condition: Str,
  stations: Snapshot,
  effort: Size = verdict.default_effort,
) -> List<Outcome> {
  run(parser.parse("trigger t at every station when {condition}", stations), stations, effort)
}

fn verdicts(question: Question, city: [Dock], brackets: Brackets = :where_needed) -> List<Verdict> {
  stations = snapshot.read(model.city_file(city))
  outcomes_of(question.source(brackets), stations).map(outcome => outcome.verdict)
}

fn named(verdict: Verdict) -> List<Int> {
  if verdict is :uncertain(doubt) { doubt.stations.map(station => Int(station)) } else { [] }
}

test "any condition gets the verdict that trying every count gives" (seed: u64) {
  var rng = random.new(seed)
  for _ in 0..5 {
    city = draw.random_city(edit rng)
    question = draw.random_question(edit rng, city.size, 2)
    found = verdicts(question, city)
    expect verdicts(question, city, :everywhere) == found
    expect found.size == city.size
    for here, verdict in found {
      answers = model.worlds(city).map(world => question.holds(city, world, here))
      expect (verdict is :fired) == not answers.has(false)
      expect (verdict is :quiet) == not answers.has(true)
      expect named(verdict).all(station => city[station].bikes is none)
      expect named(verdict).all(station => question.reads(station, city, here))
      expect question.deciders(city, here).all(station => named(verdict).has(station))
    }
  }
}

test "a search that runs out claims nothing, and still names every station that matters" {
  var rng = random.new(1), searches_cut_short = 0
  for _ in 0..200 {
    city = draw.random_city(edit rng)
    stations = snapshot.read(model.city_file(city))
    part = draw.random_question(edit rng, city.size, 0)

    // A part and its opposite take a search to settle. One more part may spoil that.
    question = Question.joining(
      :joining(part, draw.pick(edit rng, ["and", "or"]), :denying(part)),
      draw.pick(edit rng, ["and", "or"]),
      draw.random_question(edit rng, city.size, 0),
    )
    source = question.source(:where_needed)
    effort = rng.below(6)
    negated = outcomes_of("not ({source})", stations, effort)
    for here, outcome in outcomes_of(source, stations, effort) {
      answers = model.worlds(city).map(world => question.holds(city, world, here))
      match outcome.verdict {
        :fired => expect not answers.has(false) and negated[here].verdict == :quiet
        :quiet => expect not answers.has(true) and negated[here].verdict == :fired
        :uncertain(doubt) => {
          if doubt.gave_up { searches_cut_short += 1 }
          expect doubt.gave_up or (answers.has(true) and answers.has(false))
          expect negated[here].verdict == outcome.verdict
          expect question.deciders(city, here).all(station => named(outcome.verdict).has(station))
        }
      }
    }
  }

  expect searches_cut_short >= 20
}

test "each printed line has its outcome's word and stations" (seed: u64) {
  var rng = random.new(seed)
  city = draw.random_city(edit rng)
  stations = snapshot.read(model.city_file(city))
  source = draw.random_question(edit rng, city.size, 2).source(:where_needed)
  outcomes = outcomes_of(source, stations, effort: each(0, 1000))
  lines = table(outcomes, stations).lines().map(line => line.words().list().join(" "))
  expect lines.size == city.size
  for here, outcome in outcomes {
    names = named(outcome.verdict).map(station => "\"s{station}\"").join(", ")
    expected = match outcome.verdict {
      :fired => "fired t s{here}"
      :quiet => "quiet t s{here}"
      :uncertain(doubt) => "uncertain t s{here} depends on offline {names}"
        + if doubt.gave_up { "; too many combinations to try them all" } else { "" }
    }

    if outcome.gaps.is_empty() {
      expect lines[here] == expected
    } else {
      expect lines[here].starts_with(expected)
    }
  }
}

test "an aggregate against a limit names just the stations that can change the answer" (seed: u64) {
  var rng = random.new(seed)
  city = draw.random_city(edit rng)
  field = Amount.field(draw.pick(edit rng, ["bikes", "docks"]), none)
  amount = Amount.around(draw.pick(edit rng, draw.aggregates), field, draw.random_radius(edit rng))
  for sign in draw.inequalities {
    question = Question.comparing(amount, sign, :halves(rng.below(12)))
    for here, verdict in verdicts(question, city) {
      expect named(verdict) == question.deciders(city, here)
    }
  }
}

// The worlds in which the offline stations fill up one bike at a time. On the way, an aggregate of
// their bikes or docks takes every value that it can.
fn filling_up(city: [Dock]) -> List<List<Int>> {
  var world = city.map(dock => dock.bikes else 0)
  var worlds: List<List<Int>> = [world]
  for index, dock in city {
    while dock.bikes is none and world[index] < dock.capacity {
      world[index] += 1
      worlds.push(world)
    }
  }

  worlds
}

test "arithmetic on an aggregate of many offline stations is settled with no search" (seed: u64) {
  var rng = random.new(seed)
  var city = draw.random_places(edit rng, 40)
  for edit dock in city {
    if rng.below(10) == 0 { dock.bikes = rng.below(dock.capacity + 1) }
  }

  field = Amount.field(draw.pick(edit rng, ["bikes", "docks"]), none)
  total = Amount.around(draw.pick(edit rng, draw.aggregates), field, draw.random_radius(edit rng))
  shifted = Amount.arithmetic(total, draw.pick(edit rng, ["+", "-"]), :halves(2 * rng.below(3)))
  factor = Amount.arithmetic(:halves(rng.below(9)), "-", :halves(4))
  operator = draw.pick(edit rng, ["*", "/"])
  amount: Amount = if rng.below(3) == 0 {
    :arithmetic(shifted, operator, factor)
  } else {
    :arithmetic(factor, operator, shifted)
  }

  limit = Amount.arithmetic(:halves(rng.below(9)), "-", :halves(4))
  question = Question.comparing(amount, draw.pick(edit rng, draw.inequalities), limit)
  stations = snapshot.read(model.city_file(city))
  verdict = outcomes_of(question.source(:where_needed), stations, effort: 0)[0].verdict
  answers = filling_up(city).map(world => question.holds(city, world, 0))
  expect (verdict is :fired) == not answers.has(false)
  expect (verdict is :quiet) == not answers.has(true)
}

test "known counts settle a comparison beside any number of offline stations" {
  var city = List.filled(60, Dock { north: 1, east: 0, capacity: 50, bikes: none })
  city.insert(0, Dock { north: 0, east: 0, capacity: 9, bikes: 0 })
  city.push(Dock { north: 1, east: 0, capacity: 9, bikes: 7 })
  stations = snapshot.read(model.city_file(city))
  condition = each(
    "sum(bikes within 1km) >= 7",
    "sum(bikes within 1km) <= 3007",
    "min(bikes within 1km) <= 7",
    "max(bikes within 1km) >= 7",
    "sum(bikes within 1km) / sum(1 within 1km) > 0.1",
    "sum(bikes within 1km) + sum(docks within 1km) == 3009",
    "bikes / sum(bikes within 1km) == 0",
    "avg(bikes within 1km) > 0.1",
    "avg(bikes within 1km) + avg(docks within 1km) == 3009 / 61",
    "bikes == 0 or sum(bikes within 1km) < 100",
  )
  triggers = parser.parse(
    "trigger yes at \"s0\" when {condition} trigger no at \"s0\" when not ({condition})",
    stations,
  )
  expect run(triggers, stations).map(outcome => outcome.verdict) == [:fired, :quiet]
}

test "neighbors are found in every direction, anywhere on Earth" (seed: u64) {
  var rng = random.new(seed)
  city = draw.random_places(edit rng, 16)
  stations = snapshot.read(model.city_file(city))
  for here, center in city {
    meters = F64(draw.random_radius(edit rng))
    found = stations.neighbors(here, meters)
    for other, dock in city {
      expect found.has(other) == (other != here and dock.meters_to(center) <= meters)
    }
  }
}

test "a divisor that may be zero doesn't block what the known counts settle" {
  var city = List.filled(each(6, 200), Dock { north: 1, east: 0, capacity: 20, bikes: none })
  city.insert(0, Dock { north: 0, east: 0, capacity: 9, bikes: 0 })
  stations = snapshot.read(model.city_file(city))
  condition = each(
    "bikes / sum(bikes within 1km) > 0.5",
    "bikes / (sum(bikes within 1km) / sum(1 within 1km)) > 2",
    "docks / sum(docks within 1km) > 9",
    "10 / (2 * sum(bikes within 1km)) > 5",
    "1 / (7 - sum(bikes within 1km)) < -1",
    "min(capacity / bikes within 1km) < 1",
    "max(10 / docks within 1km) > 10",
  )
  triggers = parser.parse(
    "trigger no at \"s0\" when {condition} trigger yes at \"s0\" when not {condition}",
    stations,
  )
  expect run(triggers, stations).map(outcome => outcome.verdict) == [:quiet, :fired]
}

test "a divisor that itself divides by an unknown count doesn't block a settled comparison" {
  var city = List.filled(each(6, 200), Dock { north: 1, east: 0, capacity: 20, bikes: none })
  city.insert(0, Dock { north: 0, east: 0, capacity: 9, bikes: 0 })
  stations = snapshot.read(model.city_file(city))
  condition = each(
    "bikes / min(bikes / docks within 1km) > 1",
    "bikes / sum(bikes / docks within 1km) > 1",
    "bikes / (sum(bikes within 1km) / sum(docks within 1km) - 1) > 1",
    "docks / min(bikes / docks within 1km) < 0",
  )
  triggers = parser.parse(
    "trigger no at \"s0\" when {condition} trigger yes at \"s0\" when not {condition}",
    stations,
  )
  expect run(triggers, stations).map(outcome => outcome.verdict) == [:quiet, :fired]
}

test "a zero or a sign settles a comparison with no search, whatever the unknown part" (seed: u64) {
  var rng = random.new(seed)
  for _ in 0..5 {
    var city = draw.random_places(edit rng, 8)
    city[0].bikes = 0
    stations = snapshot.read(model.city_file(city))
    any_amount = draw.random_amount(edit rng, city.size, 3)
    nonnegative =
      draw.random_amount_of(edit rng, ["bikes", "docks", "capacity"], ["+", "*", "/"], 3)
    operator = draw.pick(edit rng, ["*", "/"])
    never_true: List<Question> = [
      :comparing(:arithmetic(:field("bikes", 0), operator, any_amount), "!=", :halves(0)),
      :comparing(:arithmetic(:halves(2), operator, nonnegative), "<", :halves(0)),
    ]

    for question in never_true {
      outcomes = outcomes_of(question.source(:where_needed), stations, effort: 0)
      expect outcomes.all(outcome => outcome.verdict is :quiet)
    }
  }
}

// Each count pushes these divisors one way, so the known counts show whether they're always zero.
test "a quotient gets a remark just when it's certain to have no value" (seed: u64) {
  var rng = random.new(seed)
  for _ in 0..5 {
    var city = draw.random_city(edit rng)
    for edit dock in city {
      if dock.bikes is not none and rng.below(2) == 0 { dock.bikes = rng.below(2) * dock.capacity }
    }

    fields: List<Text> = [draw.pick(edit rng, ["bikes", "docks"]), "capacity"]
    divisor = draw.random_amount_of(edit rng, fields, ["+", "*"], 2)
    has_value = Question.comparing(:arithmetic(:halves(2), "/", divisor), ">", :halves(0))
    stations = snapshot.read(model.city_file(city))
    for here, outcome in outcomes_of(has_value.source(:where_needed), stations) {
      expect outcome.gaps.is_empty()
        == model.worlds(city).any(world => has_value.holds(city, world, here))
    }
  }
}

test "a plain comparison is decided with no search" (seed: u64) {
  var rng = random.new(seed)
  for _ in 0..10 {
    city = draw.random_city(edit rng)
    question = draw.random_plain_question(edit rng)
    stations = snapshot.read(model.city_file(city))
    for here, outcome in outcomes_of(question.source(:where_needed), stations, effort: 0) {
      answers = model.worlds(city).map(world => question.holds(city, world, here))
      expect (outcome.verdict is :fired) == not answers.has(false)
      expect (outcome.verdict is :quiet) == not answers.has(true)
      expect outcome.verdict is not :uncertain(Doubt { gave_up: true, .. })
      expect question.deciders(city, here).all(station => named(outcome.verdict).has(station))
    }
  }
}

// A sum divided by a count would be blocked here, and so would the least and the greatest share.
test "a plain average is settled right up to its least and its greatest" {
  var city = List.filled(150, Dock { north: 1, east: 0, capacity: 12, bikes: none })
    + List.filled(100, Dock { north: 1, east: 0, capacity: 100, bikes: none })
  city.insert(0, Dock { north: 0, east: 0, capacity: 9, bikes: 0 })
  city.push(Dock { north: 1, east: 0, capacity: 50, bikes: 40 })
  stations = snapshot.read(model.city_file(city))
  average = "avg(bikes within 1km where bikes >= 10)"
  least = "(40 + 250 * 10) / 251"
  greatest = "(40 + 100 * 100) / 101"
  verdicts = ["< {least}", "<= {least}", ">= {greatest}", "> {greatest}"].map(limit => {
    triggers = parser.parse("trigger t at \"s0\" when {average} {limit}", stations)
    run(triggers, stations, effort: 0)[0].verdict
  })

  doubt = Verdict.uncertain(Doubt { stations: List.filled_by(250, at => at + 1), gave_up: false })
  expect verdicts == [:quiet, doubt, doubt, :quiet]
}

// A range that's at all too wide or too narrow shows at these limits.
test "a plain average is decided with no search against its least and its greatest" (seed: u64) {
  var rng = random.new(seed)
  for _ in 0..5 {
    city = draw.random_city(edit rng)
    :among(_, amount, _, filter) = draw.random_plain_amount(edit rng) else continue
    average = Amount.among("avg", amount, 1000, filter)
    stations = snapshot.read(model.city_file(city))
    worlds = model.worlds(city)
    for limit in average.extremes(city, 0) {
      for sign in draw.inequalities {
        question = Question.comparing(average, sign, limit)
        verdict = outcomes_of(question.source(:where_needed), stations, effort: 0)[0].verdict
        answers = worlds.map(world => question.holds(city, world, 0))
        expect (verdict is :fired) == not answers.has(false)
        expect (verdict is :quiet) == not answers.has(true)
        expect verdict is not :uncertain(Doubt { gave_up: true, .. })
      }
    }
  }
}

test "a plain number doesn't name a neighbor that's always left out or counted" (seed: u64) {
  var rng = random.new(seed)
  for _ in 0..10 {
    city = draw.random_city(edit rng)
    amount = draw.random_plain_amount(edit rng)
    :among(_, _, _, filter) | :counting(_, some(filter)) = amount else continue
    question = Question.comparing(amount, draw.pick(edit rng, draw.comparisons), :halves(2))
    for verdict in verdicts(question, city) {
      for station in named(verdict) {
        passes = model.worlds(city).map(world => filter.holds(city, world, station))
        expect passes.has(true) and (amount is :among(_, _, _, _) or passes.has(false))
      }
    }
  }
}

test "a plain minimum, maximum or average says just when no neighbor can pass" (seed: u64) {
  var rng = random.new(seed)
  for _ in 0..10 {
    city = draw.random_city(edit rng)
    :among(name, amount, meters, filter) = draw.random_plain_amount(edit rng) else continue
    number = Amount.among(name, amount, meters, filter)
    source = Question.comparing(number, "<", :halves(2)).source(:where_needed)
    any_in_reach = Question.comparing(:counting(meters, none), ">", :halves(0))
    any_passes = Question.comparing(:counting(meters, filter), ">", :halves(0))
    worlds = model.worlds(city)
    for here, outcome in outcomes_of(source, snapshot.read(model.city_file(city))) {
      has_neighbors = any_in_reach.holds(city, worlds[0], here)
      is_empty = name != "sum" and not worlds.any(world => any_passes.holds(city, world, here))
      expect outcome.gaps.has(:none_pass(here)) == (is_empty and has_neighbors)
      expect outcome.gaps.has(:no_neighbors(here)) == (is_empty and not has_neighbors)
    }
  }
}

test "all that's promised of a plain number holds beside a depot of up to 1,000 docks" (seed: u64) {
  var rng = random.new(seed)
  city: List<Dock> = [
    Dock { north: 0, east: 0, capacity: 9, bikes: 0 },
    Dock { north: 0, east: 0, capacity: min(101 + rng.below(1200), 1000), bikes: none },
    Dock { north: 1, east: 0, capacity: 1, bikes: none },
    Dock { north: 2, east: 0, capacity: 20, bikes: rng.below(21) },
  ]

  (stations, worlds) = (snapshot.read(model.city_file(city)), model.worlds(city))
  amount = draw.random_plain_amount(edit rng)
  :among(_, _, meters, filter) | :counting(meters, some(filter)) = amount else return
  can_pass = Question.comparing(:counting(meters, filter), ">", :halves(0))
  is_empty = not worlds.any(world => can_pass.holds(city, world, 0))
  depot_passes = worlds.map(world => filter.holds(city, world, 1))
  for limit in amount.extremes(city, 0) + [:halves(2)] {
    question = Question.comparing(amount, draw.pick(edit rng, draw.inequalities), limit)
    outcome = outcomes_of(question.source(:where_needed), stations, effort: 0)[0]
    answers = worlds.map(world => question.holds(city, world, 0))
    expect (outcome.verdict is :fired) == not answers.has(false)
    expect (outcome.verdict is :quiet) == not answers.has(true)
    expect outcome.verdict is not :uncertain(Doubt { gave_up: true, .. })
    if named(outcome.verdict).has(1) {
      expect depot_passes.has(true) and (amount is :among(_, _, _, _) or depot_passes.has(false))
    }

    expect outcome.gaps.has(:none_pass(0))
      == (is_empty and amount is :among("min" | "max" | "avg", _, _, _))
  }
}

test "a plain comparison is settled beside any number of offline stations with 100 docks" {
  var city = List.filled(300, Dock { north: 1, east: 0, capacity: 100, bikes: none })
  city.insert(0, Dock { north: 0, east: 0, capacity: 9, bikes: 0 })
  stations = snapshot.read(model.city_file(city))
  condition = each(
    "sum(bikes * docks within 1km where capacity > 0) <= 300 * 2500",
    "sum(100 / bikes within 1km where bikes > 0) <= 30000",
    "count(stations within 1km where bikes > 50 and docks > 50) < 1",
    "not min(bikes / docks within 1km where bikes > docks) <= 1",
    "bikes + 4 >= sum(0 - bikes within 1km where docks < 9) or bikes > 0",
    `sum(bikes within 1km where bikes <= docks of "s0") <= 2700`,
    "avg(bikes * docks within 1km where capacity > 0) <= 2500",
    "not avg(bikes / capacity within 1km where bikes >= 10) < 0.1",
  )
  triggers = parser.parse(
    "trigger yes at \"s0\" when {condition} trigger no at \"s0\" when not ({condition})",
    stations,
  )
  expect run(triggers, stations, effort: 0).map(outcome => outcome.verdict) == [:fired, :quiet]
}

test "a filtered condition that's open beside many offline stations doesn't run out" {
  var city = List.filled(200, Dock { north: 1, east: 0, capacity: 30, bikes: none })
  city.insert(0, Dock { north: 0, east: 0, capacity: 9, bikes: none })
  stations = snapshot.read(model.city_file(city))
  condition = each(
    "sum(bikes within 1km where bikes < 5) >= 800",
    "min(bikes * docks within 1km where bikes > 3) > 224",
    "count(stations within 1km where bikes == 7) >= 150"
      + " and count(stations within 1km where bikes == 9) >= 50",
    "count(stations within 1km where bikes != 7) <= 50"
      + " and count(stations within 1km where bikes != 9) <= 150",
    "avg(bikes within 1km where bikes < 5) >= 4",
    "bikes == 4 and count(stations within 1km where bikes == 7) >= 200",
  )
  triggers = parser.parse("trigger t at \"s0\" when {condition}", stations)
  expect run(triggers, stations)[0].verdict is :uncertain(Doubt { gave_up: false, .. })
}

test "a condition that each count pushes one way is decided with no search" (seed: u64) {
  var rng = random.new(seed)
  for _ in 0..5 {
    city = draw.random_city(edit rng)
    question = draw.random_one_way_question(edit rng)
    stations = snapshot.read(model.city_file(city))
    for here, outcome in outcomes_of(question.source(:where_needed), stations, effort: 0) {
      answers = model.worlds(city).map(world => question.holds(city, world, here))
      expect (outcome.verdict is :fired) == not answers.has(false)
      expect (outcome.verdict is :quiet) == not answers.has(true)
      expect outcome.verdict is not :uncertain(Doubt { gave_up: true, .. })
    }
  }
}

test "a few counts that aren't at an end are found beside many offline stations" {
  city = List.filled(200, Dock { north: 0, east: 0, capacity: 30, bikes: none })
  stations = snapshot.read(model.city_file(city))
  condition = each(
    "bikes == 1 and avg(bikes / capacity within 1km) > 0.9",
    "bikes >= 1 and bikes <= 3 and not max(docks within 1km) > 2",
    "bikes / sum(bikes within 1km) > 0.5",
    "bikes / (0 - sum(bikes within 1km)) <= -30",
    "docks / max(docks within 1km) > 2",
  )
  triggers = parser.parse("trigger t at \"s0\" when {condition}", stations)
  expect run(triggers, stations)[0].verdict is :uncertain(Doubt { gave_up: false, .. })
}
