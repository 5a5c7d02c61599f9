// What's claimed of a run's outcomes, and why a negation keeps its doubt.
part of report

// A trigger at one station, which gets one outcome.
spec data Question { trigger: Trigger, station: Int }

// Each trigger at its own station, or else at all of them.
spec fn questions(triggers: [Trigger], snapshot: Snapshot) -> [Question] {
  last = triggers.last() else return []
  questions(triggers[..triggers.size - 1], snapshot)
    + if last.station is some(only) {
      at_stations(last, only, only + 1)
    } else {
      at_stations(last, 0, snapshot.stations.size)
    }
}

spec fn at_stations(trigger: Trigger, first: Int, end: Int) -> [Question] {
  range_list(first, end).map(station => Question { trigger, station })
}

// It's the outcome of this question, and its verdict keeps the rules.
spec fn Outcome.is_right(self, question: Question, snapshot: Snapshot) -> Bool {
  opaque
  @trigger == question.trigger.name
    and @station == question.station
    and rules.are_kept(@verdict, question.trigger.condition, @station, snapshot)
}

spec fn all_are_right(outcomes: [Outcome], asked: [Question], snapshot: Snapshot) -> Bool {
  outcomes.size == asked.size
    and every i, outcome in outcomes { outcome.is_right(asked[i], snapshot) }
}

// Its verdict is the one that its trigger would get by itself, whatever else is run.
spec fn Outcome.is_independent(
  self,
  trigger: Trigger,
  snapshot: Snapshot,
  spans: [Span],
  effort: Size,
) -> Bool {
  opaque
  snapshot.has_spans(spans)
    and run_one(trigger, @station, snapshot, spans, effort) returns _
    and @verdict == run_one(trigger, @station, snapshot, spans, effort).verdict
}

spec fn all_are_independent(
  outcomes: [Outcome],
  asked: [Question],
  snapshot: Snapshot,
  spans: [Span],
  effort: Size,
) -> Bool {
  outcomes.size == asked.size and every i, outcome in outcomes {
    outcome.is_independent(asked[i].trigger, snapshot, spans, effort)
  }
}

// Both of `run`'s claims, for the questions that it has been through so far.
spec fn is_run_of(
  outcomes: [Outcome],
  asked: [Question],
  snapshot: Snapshot,
  spans: [Span],
  effort: Size,
) -> Bool {
  all_are_right(outcomes, asked, snapshot)
    and all_are_independent(outcomes, asked, snapshot, spans, effort)
}

// Rule 3. It compares two outcomes, so it isn't among those in rules.stet.
pub proof fn negation_keeps_doubt(
  triggers: [Trigger],
  snapshot: Snapshot,
  effort: Size,
  plain: Size,
  negated: Size,
) {
  asked = questions(triggers, snapshot)

  require plain < asked.size, negated < asked.size
  require asked[negated].station == asked[plain].station
  require asked[negated].trigger.condition is :negated(inner)
    and identical(inner, asked[plain].trigger.condition)

  claim if run(triggers, snapshot, effort) returns outcomes {
    if outcomes[plain].verdict is :uncertain(_) {
      outcomes[negated].verdict == outcomes[plain].verdict
    }
  }

  if run(triggers, snapshot, effort) returns outcomes {
    one_keeps_doubt(
      asked[plain].trigger,
      asked[negated].trigger,
      outcomes[plain].station,
      snapshot,
      snapshot.spans(),
      effort,
    )
  }
}

proof fn one_keeps_doubt(
  trigger: Trigger,
  opposite: Trigger,
  station: Size,
  snapshot: Snapshot,
  spans: [Span],
  effort: Size,
) {
  require snapshot.has_spans(spans)
  require opposite.condition is :negated(inner) and identical(inner, trigger.condition)

  claim if run_one(trigger, station, snapshot, spans, effort) returns plain
      and run_one(opposite, station, snapshot, spans, effort) returns negated {
    if plain.verdict is :uncertain(_) { negated.verdict == plain.verdict }
  }

  translate.keeps_negation(trigger.condition, station, snapshot, spans)
}
