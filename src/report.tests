// Compares the whole path from the two files to the verdicts with the plain model.
import random
import ./draw
import ./model { Amount, Brackets, Dock, Question }
import ./parser
import ./snapshot_file
import ./verdict { Doubt, default_effort }

// The effort that lets the search make no splits.
const no_search = 0

// The first station of a city that's built by hand. The others are 111 m north of it.
const hub = Dock { north: 0, east: 0, capacity: 9, bikes: 0 }

fn neighbor(capacity: Int, bikes: Int?) -> Dock { Dock { north: 1, east: 0, capacity, bikes } }
fn offline(count: Size, docks: Int) -> List<Dock> { List.filled(count, neighbor(docks, none)) }

fn snapshot_of(city: [Dock]) -> Snapshot { snapshot_file.read(model.city_file(city)) }

fn run_file(triggers: Str, city: [Dock], effort: Size) -> List<Outcome> {
  stations = snapshot_of(city)
  run(parser.parse(triggers, stations), stations, effort)
}

// The question's outcome at each station.
fn outcomes_of(
  question: Question,
  city: [Dock],
  effort: Size = default_effort,
  brackets: Brackets = :where_needed,
) -> List<Outcome> {
  run_file("trigger t at every station when {question.source(brackets)}", city, effort)
}

fn verdicts(
  question: Question,
  city: [Dock],
  effort: Size = default_effort,
  brackets: Brackets = :where_needed,
) -> List<Verdict> {
  outcomes_of(question, city, effort, brackets).map(outcome => outcome.verdict)
}

fn verdict_at_hub(condition: Str, city: [Dock], effort: Size = default_effort) -> Verdict {
  run_file("trigger t at \"s0\" when {condition}", city, effort)[0].verdict
}

fn named(verdict: Verdict) -> List<Int> {
  if verdict is :uncertain(doubt) { doubt.stations.map(station => Int(station)) } else { [] }
}

// It's fired just if all of the model's answers are true, and quiet just if they're all false.
fn expect_agreement(verdict: Verdict, answers: [Bool]) {
  expect (verdict is :fired) == not answers.has(false)
  expect (verdict is :quiet) == not answers.has(true)
}

// It agrees with the model's answers, and didn't run out of combinations.
fn expect_decided(verdict: Verdict, answers: [Bool]) {
  expect_agreement(verdict, answers)
  expect verdict is not :uncertain(Doubt { gave_up: true, .. })
}

fn expect_all_deciders_named(verdict: Verdict, question: Question, city: [Dock], here: Int) {
  expect question.deciders(city, here).all(station => named(verdict).has(station))
}

// At the hub, the condition is sure to give this answer, and its negation the other.
fn expect_certain(answer: Bool, condition: Str, city: [Dock], effort: Size = default_effort) {
  triggers = "trigger t at \"s0\" when {condition} trigger u at \"s0\" when not ({condition})"
  found = run_file(triggers, city, effort).map(outcome => outcome.verdict)
  expect found == if answer { [:fired, :quiet] } else { [:quiet, :fired] }
}

// ---- Any condition

test "any condition gets the verdict that trying every count gives" (seed: u64) {
  var rng = random.new(seed)
  for _ in 0..5 {
    city = draw.random_city(edit rng)
    question = draw.random_question(edit rng, city.size, 2)
    found = verdicts(question, city)
    expect verdicts(question, city, brackets: :everywhere) == found
    expect found.size == city.size
    for here, verdict in found {
      expect_agreement(verdict, question.answers(city, here))
      expect named(verdict).all(station => city[station].bikes is none)
      expect named(verdict).all(station => question.reads(station, city, here))
      expect_all_deciders_named(verdict, question, city, here)
    }
  }
}

test "a search that runs out claims nothing, and still names every station that matters" {
  var rng = random.new(1), searches_cut_short = 0
  for _ in 0..200 {
    city = draw.random_city(edit rng)
    part = draw.random_question(edit rng, city.size, 0)

    // A part and its opposite take a search to settle. One more part may spoil that.
    question = Question.joining(
      :joining(part, draw.pick(edit rng, ["and", "or"]), :denying(part)),
      draw.pick(edit rng, ["and", "or"]),
      draw.random_question(edit rng, city.size, 0),
    )
    effort = rng.below(6)
    negated = verdicts(:denying(question), city, effort)
    for here, verdict in verdicts(question, city, effort) {
      answers = question.answers(city, here)
      match verdict {
        :fired => expect not answers.has(false) and negated[here] == :quiet
        :quiet => expect not answers.has(true) and negated[here] == :fired
        :uncertain(doubt) => {
          if doubt.gave_up { searches_cut_short += 1 }
          expect doubt.gave_up or (answers.has(true) and answers.has(false))
          expect negated[here] == verdict
          expect_all_deciders_named(verdict, question, city, here)
        }
      }
    }
  }

  expect searches_cut_short >= 20
}

test "each printed line has its outcome's word and stations" (seed: u64) {
  var rng = random.new(seed)
  city = draw.random_city(edit rng)
  question = draw.random_question(edit rng, city.size, 2)
  outcomes = outcomes_of(question, city, effort: each(0, 1000))
  lines = table(outcomes, snapshot_of(city)).lines().map(line => line.words().list().join(" "))
  expect lines.size == city.size
  for here, outcome in outcomes {
    names = named(outcome.verdict).map(station => "\"s{station}\"").join(", ")
    expected = match outcome.verdict {
      :fired => "fired t s{here}"
      :quiet => "quiet t s{here}"
      :uncertain(doubt) => "uncertain t s{here} depends on offline {names}"
        + if doubt.gave_up { "; too many combinations to try them all" } else { "" }
    }

    if outcome.gaps.is_empty() {
      expect lines[here] == expected
    } else {
      expect lines[here].starts_with(expected)
    }
  }
}

// ---- Comparisons that the known counts settle

test "known counts settle a comparison beside any number of offline stations" {
  city = [hub] + offline(60, docks: 50) + [neighbor(capacity: 9, bikes: 7)]
  condition = each(
    "sum(bikes within 1km) >= 7",
    "sum(bikes within 1km) <= 3007",
    "min(bikes within 1km) <= 7",
    "max(bikes within 1km) >= 7",
    "sum(bikes within 1km) / sum(1 within 1km) > 0.1",
    "sum(bikes within 1km) + sum(docks within 1km) == 3009",
    "bikes / sum(bikes within 1km) == 0",
    "avg(bikes within 1km) > 0.1",
    "avg(bikes within 1km) + avg(docks within 1km) == 3009 / 61",
    "bikes == 0 or sum(bikes within 1km) < 100",
  )
  expect_certain(true, condition, city)
}

test "arithmetic on an aggregate of many offline stations is settled with no search" (seed: u64) {
  var rng = random.new(seed)
  var city = draw.random_places(edit rng, 40)
  for edit dock in city {
    if rng.below(10) == 0 { dock.bikes = rng.below(dock.capacity + 1) }
  }

  field = draw.random_field(edit rng)
  total = Amount.around(draw.pick(edit rng, draw.aggregates), field, draw.random_radius(edit rng))
  shifted = Amount.arithmetic(total, draw.pick(edit rng, ["+", "-"]), :halves(2 * rng.below(3)))
  factor = Amount.arithmetic(:halves(rng.below(9)), "-", :halves(4))
  operator = draw.pick(edit rng, ["*", "/"])
  amount: Amount = if rng.below(3) == 0 {
    :arithmetic(shifted, operator, factor)
  } else {
    :arithmetic(factor, operator, shifted)
  }

  limit = Amount.arithmetic(:halves(rng.below(9)), "-", :halves(4))
  question = Question.comparing(amount, draw.pick(edit rng, draw.inequalities), limit)
  answers = model.filling_up(city).map(world => question.holds(city, world, 0))
  expect_agreement(verdicts(question, city, effort: no_search)[0], answers)
}

test "a divisor that may be zero doesn't block what the known counts settle" {
  city = [hub] + offline(each(6, 200), docks: 20)
  condition = each(
    "bikes / sum(bikes within 1km) > 0.5",
    "bikes / (sum(bikes within 1km) / sum(1 within 1km)) > 2",
    "docks / sum(docks within 1km) > 9",
    "10 / (2 * sum(bikes within 1km)) > 5",
    "1 / (7 - sum(bikes within 1km)) < -1",
    "min(capacity / bikes within 1km) < 1",
    "max(10 / docks within 1km) > 10",
  )
  expect_certain(false, condition, city)
}

test "a divisor that itself divides by an unknown count doesn't block a settled comparison" {
  city = [hub] + offline(each(6, 200), docks: 20)
  condition = each(
    "bikes / min(bikes / docks within 1km) > 1",
    "bikes / sum(bikes / docks within 1km) > 1",
    "bikes / (sum(bikes within 1km) / sum(docks within 1km) - 1) > 1",
    "docks / min(bikes / docks within 1km) < 0",
  )
  expect_certain(false, condition, city)
}

test "a zero or a sign settles a comparison with no search, whatever the unknown part" (seed: u64) {
  var rng = random.new(seed)
  for _ in 0..5 {
    var city = draw.random_places(edit rng, 8)
    city[0].bikes = 0
    any_amount = draw.random_amount(edit rng, city.size, 3)
    nonnegative =
      draw.random_amount_of(edit rng, ["bikes", "docks", "capacity"], ["+", "*", "/"], 3)
    operator = draw.pick(edit rng, ["*", "/"])
    never_true: List<Question> = [
      :comparing(:arithmetic(:field("bikes", 0), operator, any_amount), "!=", :halves(0)),
      :comparing(:arithmetic(:halves(2), operator, nonnegative), "<", :halves(0)),
    ]

    for question in never_true {
      expect verdicts(question, city, effort: no_search).all(verdict => verdict is :quiet)
    }
  }
}

// ---- Conditions that need some stations empty and others full, or a count in between

test "a condition that each count pushes one way is decided with no search" (seed: u64) {
  var rng = random.new(seed)
  for _ in 0..5 {
    city = draw.random_city(edit rng)
    question = draw.random_one_way_question(edit rng)
    for here, verdict in verdicts(question, city, effort: no_search) {
      expect_decided(verdict, question.answers(city, here))
    }
  }
}

test "a few counts that aren't at an end are found beside many offline stations" {
  city = offline(200, docks: 30)  // The first of them is the hub.
  condition = each(
    "bikes == 1 and avg(bikes / capacity within 1km) > 0.9",
    "bikes >= 1 and bikes <= 3 and not max(docks within 1km) > 2",
    "bikes / sum(bikes within 1km) > 0.5",
    "bikes / (0 - sum(bikes within 1km)) <= -30",
    "docks / max(docks within 1km) > 2",
  )
  expect verdict_at_hub(condition, city) is :uncertain(Doubt { gave_up: false, .. })
}

test "a filtered condition that's open beside many offline stations doesn't run out" {
  city = [Dock { ..hub, bikes: none }] + offline(200, docks: 30)
  condition = each(
    "sum(bikes within 1km where bikes < 5) >= 800",
    "min(bikes * docks within 1km where bikes > 3) > 224",
    "count(stations within 1km where bikes == 7) >= 150"
      + " and count(stations within 1km where bikes == 9) >= 50",
    "count(stations within 1km where bikes != 7) <= 50"
      + " and count(stations within 1km where bikes != 9) <= 150",
    "avg(bikes within 1km where bikes < 5) >= 4",
    "bikes == 4 and count(stations within 1km where bikes == 7) >= 200",
  )
  expect verdict_at_hub(condition, city) is :uncertain(Doubt { gave_up: false, .. })
}

// ---- Plain filtered numbers, as README.md defines them

test "a plain comparison is decided with no search" (seed: u64) {
  var rng = random.new(seed)
  for _ in 0..10 {
    city = draw.random_city(edit rng)
    question = draw.random_plain_question(edit rng)
    for here, verdict in verdicts(question, city, effort: no_search) {
      expect_decided(verdict, question.answers(city, here))
      expect_all_deciders_named(verdict, question, city, here)
    }
  }
}

test "a plain comparison is settled beside any number of offline stations with 100 docks" {
  city = [hub] + offline(300, docks: 100)
  condition = each(
    "sum(bikes * docks within 1km where capacity > 0) <= 300 * 2500",
    "sum(100 / bikes within 1km where bikes > 0) <= 30000",
    "count(stations within 1km where bikes > 50 and docks > 50) < 1",
    "not min(bikes / docks within 1km where bikes > docks) <= 1",
    "bikes + 4 >= sum(0 - bikes within 1km where docks < 9) or bikes > 0",
    `sum(bikes within 1km where bikes <= docks of "s0") <= 2700`,
    "avg(bikes * docks within 1km where capacity > 0) <= 2500",
    "not avg(bikes / capacity within 1km where bikes >= 10) < 0.1",
  )
  expect_certain(true, condition, city, effort: no_search)
}

// A range that's at all too wide or too narrow shows at these limits.
test "a plain average is decided with no search against its least and its greatest" (seed: u64) {
  var rng = random.new(seed)
  for _ in 0..5 {
    city = draw.random_city(edit rng)
    :among(_, amount, _, filter) = draw.random_plain_amount(edit rng) else continue
    average = Amount.among("avg", amount, 1000, filter)
    for limit in average.extremes(city, 0) {
      for sign in draw.inequalities {
        question = Question.comparing(average, sign, limit)
        expect_decided(verdicts(question, city, effort: no_search)[0], question.answers(city, 0))
      }
    }
  }
}

// A sum divided by a count would be blocked here, and so would the least and the greatest share.
test "a plain average is settled right up to its least and its greatest" {
  city =
    [hub] + offline(150, docks: 12) + offline(100, docks: 100) + [neighbor(capacity: 50, bikes: 40)]
  average = "avg(bikes within 1km where bikes >= 10)"
  least = "(40 + 250 * 10) / 251"
  greatest = "(40 + 100 * 100) / 101"
  limits = ["< {least}", "<= {least}", ">= {greatest}", "> {greatest}"]
  found = limits.map(limit => verdict_at_hub("{average} {limit}", city, effort: no_search))
  doubt = Verdict.uncertain(Doubt { stations: List.filled_by(250, at => at + 1), gave_up: false })
  expect found == [:quiet, doubt, doubt, :quiet]
}

test "all that's promised of a plain number holds beside a depot of up to 1,000 docks" (seed: u64) {
  var rng = random.new(seed)
  city: List<Dock> = [
    hub,
    Dock { north: 0, east: 0, capacity: min(101 + rng.below(1200), 1000), bikes: none },
    Dock { north: 1, east: 0, capacity: 1, bikes: none },
    Dock { north: 2, east: 0, capacity: 20, bikes: rng.below(21) },
  ]

  amount = draw.random_plain_amount(edit rng)
  :among(_, _, meters, filter) | :counting(meters, some(filter)) = amount else return
  can_pass = Question.comparing(:counting(meters, filter), ">", :halves(0))
  is_empty = not can_pass.answers(city, 0).has(true)
  depot_passes = filter.answers(city, 1)
  for limit in amount.extremes(city, 0) + [:halves(2)] {
    question = Question.comparing(amount, draw.pick(edit rng, draw.inequalities), limit)
    outcome = outcomes_of(question, city, effort: no_search)[0]
    expect_decided(outcome.verdict, question.answers(city, 0))
    if named(outcome.verdict).has(1) {
      expect depot_passes.has(true) and (amount is :among(_, _, _, _) or depot_passes.has(false))
    }

    expect outcome.gaps.has(:none_pass(0))
      == (is_empty and amount is :among("min" | "max" | "avg", _, _, _))
  }
}

// ---- The stations that are named

test "an aggregate against a limit names just the stations that can change the answer" (seed: u64) {
  var rng = random.new(seed)
  city = draw.random_city(edit rng)
  field = draw.random_field(edit rng)
  amount = Amount.around(draw.pick(edit rng, draw.aggregates), field, draw.random_radius(edit rng))
  for sign in draw.inequalities {
    question = Question.comparing(amount, sign, :halves(rng.below(12)))
    for here, verdict in verdicts(question, city) {
      expect named(verdict) == question.deciders(city, here)
    }
  }
}

test "a plain number doesn't name a neighbor that's always left out or counted" (seed: u64) {
  var rng = random.new(seed)
  for _ in 0..10 {
    city = draw.random_city(edit rng)
    amount = draw.random_plain_amount(edit rng)
    :among(_, _, _, filter) | :counting(_, some(filter)) = amount else continue
    question = Question.comparing(amount, draw.pick(edit rng, draw.comparisons), :halves(2))
    for verdict in verdicts(question, city) {
      for station in named(verdict) {
        passes = filter.answers(city, station)
        expect passes.has(true) and (amount is :among(_, _, _, _) or passes.has(false))
      }
    }
  }
}

// ---- Remarks on numbers with no value

// Each count pushes these divisors one way, so the known counts show whether they're always zero.
test "a quotient gets a remark just when it's certain to have no value" (seed: u64) {
  var rng = random.new(seed)
  for _ in 0..5 {
    var city = draw.random_city(edit rng)
    for edit dock in city {
      if dock.bikes is not none and rng.below(2) == 0 { dock.bikes = rng.below(2) * dock.capacity }
    }

    fields: List<Text> = [draw.pick(edit rng, ["bikes", "docks"]), "capacity"]
    divisor = draw.random_amount_of(edit rng, fields, ["+", "*"], 2)
    has_value = Question.comparing(:arithmetic(:halves(2), "/", divisor), ">", :halves(0))
    for here, outcome in outcomes_of(has_value, city) {
      expect outcome.gaps.is_empty() == has_value.answers(city, here).has(true)
    }
  }
}

test "a plain minimum, maximum or average says just when no neighbor can pass" (seed: u64) {
  var rng = random.new(seed)
  for _ in 0..10 {
    city = draw.random_city(edit rng)
    :among(name, amount, meters, filter) = draw.random_plain_amount(edit rng) else continue
    number = Amount.among(name, amount, meters, filter)
    question = Question.comparing(number, "<", :halves(2))
    any_in_reach = Question.comparing(:counting(meters, none), ">", :halves(0))
    any_passes = Question.comparing(:counting(meters, filter), ">", :halves(0))
    for here, outcome in outcomes_of(question, city) {
      has_neighbors = any_in_reach.answers(city, here).has(true)
      is_empty = name != "sum" and not any_passes.answers(city, here).has(true)
      expect outcome.gaps.has(:none_pass(here)) == (is_empty and has_neighbors)
      expect outcome.gaps.has(:no_neighbors(here)) == (is_empty and not has_neighbors)
    }
  }
}
