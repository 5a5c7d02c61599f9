// Runs the triggers, and words their results.
import unicode
import ./formula { Span }
import ./rules
import ./snapshot { Snapshot }
import ./syntax { Trigger }
import ./translate { Gap }
import ./verdict { Verdict }

pub data Outcome { trigger: Text, station: Size, verdict: Verdict, gaps: List<Gap> }

// The outcomes are in the order of the triggers, and then of the stations.
pub fn run(
  triggers: [Trigger],
  snapshot: Snapshot,
  effort: Size = verdict.default_effort,
) -> List<Outcome> {
  claim answer(result, questions(triggers, snapshot), snapshot)
  claim if snapshot.spans() returns limits {
    stand_alone(result, questions(triggers, snapshot), snapshot, limits, effort)
  }

  spans = snapshot.spans()
  var outcomes = List<Outcome>()
  for at, trigger in triggers {
    invariant answer(outcomes, questions(triggers[..at], snapshot), snapshot)
    invariant stand_alone(outcomes, questions(triggers[..at], snapshot), snapshot, spans, effort)

    spec asked = questions(triggers[..at], snapshot)
    (first, end) = if trigger.station is some(only) { (only, only + 1) } else { (0, spans.size) }
    for station in first..end {
      invariant answer(outcomes, asked + at_stations(trigger, first, station), snapshot)
      invariant stand_alone(
        outcomes,
        asked + at_stations(trigger, first, station),
        snapshot,
        spans,
        effort,
      )

      outcomes.push(run_one(trigger, station, snapshot, spans, effort))
    }
  }

  outcomes
}

fn run_one(
  trigger: Trigger,
  station: Size,
  snapshot: Snapshot,
  spans: [Span],
  effort: Size,
) -> Outcome {
  proved require snapshot.has_spans(spans)
  claim result.answers(Question { trigger, station }, snapshot)

  translation = translate.translate(trigger.condition, station, snapshot, spans)
  Outcome {
    trigger: trigger.name,
    station,
    verdict: verdict.decide(translation.formula, spans, effort),
    gaps: translation.gaps,
  }
}

// Rule 3. It compares two outcomes, so it isn't among those in rules.stet.
pub proof fn negation_keeps_doubt(
  triggers: [Trigger],
  snapshot: Snapshot,
  effort: Size,
  plain: Size,
  negated: Size,
) {
  asked = questions(triggers, snapshot)

  require plain < asked.size, negated < asked.size
  require asked[negated].station == asked[plain].station
  require asked[negated].trigger.condition is :negated(inner)
    and identical(inner, asked[plain].trigger.condition)

  claim if run(triggers, snapshot, effort) returns outcomes {
    if outcomes[plain].verdict is :uncertain(_) {
      outcomes[negated].verdict == outcomes[plain].verdict
    }
  }

  if run(triggers, snapshot, effort) returns outcomes {
    one_keeps_doubt(
      asked[plain].trigger,
      asked[negated].trigger,
      outcomes[plain].station,
      snapshot,
      snapshot.spans(),
      effort,
    )
  }
}

proof fn one_keeps_doubt(
  trigger: Trigger,
  opposite: Trigger,
  station: Size,
  snapshot: Snapshot,
  spans: [Span],
  effort: Size,
) {
  require snapshot.has_spans(spans)
  require opposite.condition is :negated(inner) and identical(inner, trigger.condition)

  claim if run_one(trigger, station, snapshot, spans, effort) returns plain
      and run_one(opposite, station, snapshot, spans, effort) returns negated {
    if plain.verdict is :uncertain(_) { negated.verdict == plain.verdict }
  }

  translate.keeps_negation(trigger.condition, station, snapshot, spans)
}

spec data Question { trigger: Trigger, station: Int }

// Each trigger at its own station, or else at all of them.
spec fn questions(triggers: [Trigger], snapshot: Snapshot) -> [Question] {
  last = triggers.last() else return []
  questions(triggers[..triggers.size - 1], snapshot)
    + if last.station is some(only) {
      at_stations(last, only, only + 1)
    } else {
      at_stations(last, 0, snapshot.stations.size)
    }
}

spec fn at_stations(trigger: Trigger, first: Int, end: Int) -> [Question] {
  range_list(first, end).map(station => Question { trigger, station })
}

spec fn answer(outcomes: [Outcome], asked: [Question], snapshot: Snapshot) -> Bool {
  outcomes.size == asked.size
    and every i, outcome in outcomes { outcome.answers(asked[i], snapshot) }
}

// Each verdict is the one that its trigger would get by itself, whatever else is run.
spec fn stand_alone(
  outcomes: [Outcome],
  asked: [Question],
  snapshot: Snapshot,
  spans: [Span],
  effort: Size,
) -> Bool {
  outcomes.size == asked.size and every i, outcome in outcomes {
    outcome.stands_alone(asked[i].trigger, snapshot, spans, effort)
  }
}

spec fn Outcome.stands_alone(
  self,
  trigger: Trigger,
  snapshot: Snapshot,
  spans: [Span],
  effort: Size,
) -> Bool {
  opaque
  snapshot.has_spans(spans)
    and run_one(trigger, @station, snapshot, spans, effort) returns _
    and @verdict == run_one(trigger, @station, snapshot, spans, effort).verdict
}

spec fn Outcome.answers(self, question: Question, snapshot: Snapshot) -> Bool {
  opaque
  @trigger == question.trigger.name
    and @station == question.station
    and rules.are_kept(@verdict, question.trigger.condition, @station, snapshot)
}

// One line for each outcome, in aligned columns.
pub fn table(outcomes: [Outcome], snapshot: Snapshot) -> Text {
  unicode.format_table(outcomes.map(outcome => cells(outcome, snapshot)), [])
}

fn cells(outcome: Outcome, snapshot: Snapshot) -> List<Text> {
  var remarks = List<Text>()
  if outcome.verdict is :uncertain(doubt) {
    names = doubt.stations.map(station => quoted_name(station, snapshot))
    remarks.push("depends on offline {names.join(", ")}")
    if doubt.gave_up { remarks.push("too many combinations to try them all") }
  }

  for gap in outcome.gaps {
    remarks.push(match gap {
      :zero_divisor(station) => "division by zero at {quoted_name(station, snapshot)}"
      :no_neighbors(station) => "no neighbors in reach of {quoted_name(station, snapshot)}"
      :none_pass(station) => "no neighbors of {quoted_name(station, snapshot)} pass the filter"
    })
  }

  word = match outcome.verdict {
    :fired => "fired"
    :quiet => "quiet"
    :uncertain(_) => "uncertain"
  }

  [word, outcome.trigger, snapshot.stations[outcome.station].name, remarks.join("; ")]
}

// As a trigger file would write it.
fn quoted_name(station: Size, snapshot: Snapshot) -> Text {
  "\"{snapshot.stations[station].name.replace("\"", "\"\"")}\""
}
