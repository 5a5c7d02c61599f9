// Compares the whole path from the two files to the verdicts with the plain model.
import random
import ./model { Amount, Brackets, Dock, Question }
import ./parser

fn verdicts(question: Question, city: [Dock], brackets: Brackets = :where_needed) -> List<Verdict> {
  stations = snapshot.read(model.city_file(city))
  triggers = parser.parse("trigger t at every station when {question.source(brackets)}", stations)
  run(triggers, stations).map(outcome => outcome.verdict)
}

fn named(verdict: Verdict) -> List<Int> {
  if verdict is :uncertain(doubt) { doubt.stations.map(station => Int(station)) } else { [] }
}

test "any condition gets the verdict that trying every count gives" (seed: u64) {
  var rng = random.new(seed)
  for _ in 0..5 {
    city = model.random_city(edit rng)
    question = model.random_question(edit rng, city.size, 2)
    found = verdicts(question, city)
    expect verdicts(question, city, :everywhere) == found
    expect found.size == city.size
    for here, verdict in found {
      answers = model.worlds(city).map(world => question.holds(city, world, here))
      expect (verdict is :fired) == not answers.has(false)
      expect (verdict is :quiet) == not answers.has(true)
      expect named(verdict).all(station => city[station].bikes is none)
      expect question.deciders(city, here).all(station => named(verdict).has(station))
    }
  }
}

test "an aggregate against a limit names just the stations that can change the answer" (seed: u64) {
  var rng = random.new(seed)
  city = model.random_city(edit rng)
  field = Amount.field(model.pick(edit rng, ["bikes", "docks"]), none)
  amount =
    Amount.around(model.pick(edit rng, ["sum", "min", "max"]), field, model.random_radius(edit rng))
  for sign in ["<", "<=", ">=", ">"] {
    question = Question.comparing(amount, sign, :halves(rng.below(12)))
    for here, verdict in verdicts(question, city) {
      expect named(verdict) == question.deciders(city, here)
    }
  }
}

test "known counts settle a comparison beside any number of offline stations" {
  var city = List.filled(60, Dock { north: 1, east: 0, capacity: 50, bikes: none })
  city.insert(0, Dock { north: 0, east: 0, capacity: 9, bikes: 0 })
  city.push(Dock { north: 1, east: 0, capacity: 9, bikes: 7 })
  stations = snapshot.read(model.city_file(city))
  condition = each(
    "sum(bikes within 1km) >= 7",
    "sum(bikes within 1km) <= 3007",
    "min(bikes within 1km) <= 7",
    "max(bikes within 1km) >= 7",
    "sum(bikes within 1km) / sum(1 within 1km) > 0.1",
    "sum(bikes within 1km) + sum(docks within 1km) == 3009",
    "bikes / sum(bikes within 1km) == 0",
    "bikes == 0 or sum(bikes within 1km) < 100",
  )
  triggers = parser.parse(
    "trigger yes at \"s0\" when {condition} trigger no at \"s0\" when not ({condition})",
    stations,
  )
  expect run(triggers, stations).map(outcome => outcome.verdict) == [:fired, :quiet]
}

test "neighbors are found in every direction, anywhere on Earth" (seed: u64) {
  var rng = random.new(seed)
  city = model.random_places(edit rng, 16)
  stations = snapshot.read(model.city_file(city))
  for here, center in city {
    meters = F64(model.random_radius(edit rng))
    found = stations.neighbors(here, meters)
    for other, dock in city {
      expect found.has(other) == (other != here and dock.meters_to(center) <= meters)
    }
  }
}
