// Runs the triggers, and words their results.
part proofs/report

import unicode
import ./formula { Span }
import ./rules
import ./snapshot { Snapshot }
import ./syntax { Trigger }
import ./translate { Gap }
import ./verdict { Verdict }

pub data Outcome { trigger: Text, station: Size, verdict: Verdict, gaps: List<Gap> }

// The outcomes are in the order of the triggers, and then of the stations.
pub fn run(
  triggers: [Trigger],
  snapshot: Snapshot,
  effort: Size = verdict.default_effort,
) -> List<Outcome> {
  claim all_are_right(result, questions(triggers, snapshot), snapshot)
  claim if snapshot.spans() returns limits {
    all_are_independent(result, questions(triggers, snapshot), snapshot, limits, effort)
  }

  spans = snapshot.spans()
  var outcomes = List<Outcome>()
  for at, trigger in triggers {
    invariant is_run_of(outcomes, questions(triggers[..at], snapshot), snapshot, spans, effort)

    spec asked = questions(triggers[..at], snapshot)
    (first, end) = if trigger.station is some(only) { (only, only + 1) } else { (0, spans.size) }
    for station in first..end {
      invariant is_run_of(
        outcomes,
        asked + at_stations(trigger, first, station),
        snapshot,
        spans,
        effort,
      )

      outcomes.push(run_one(trigger, station, snapshot, spans, effort))
    }
  }

  outcomes
}

fn run_one(
  trigger: Trigger,
  station: Size,
  snapshot: Snapshot,
  spans: [Span],
  effort: Size,
) -> Outcome {
  proved require snapshot.has_spans(spans)
  claim result.is_right(Question { trigger, station }, snapshot)

  translation = translate.translate(trigger.condition, station, snapshot, spans)
  Outcome {
    trigger: trigger.name,
    station,
    verdict: verdict.decide(translation.formula, spans, effort),
    gaps: translation.gaps,
  }
}

// One line for each outcome, in aligned columns.
pub fn table(outcomes: [Outcome], snapshot: Snapshot) -> Text {
  unicode.format_table(outcomes.map(outcome => cells(outcome, snapshot)), [])
}

fn cells(outcome: Outcome, snapshot: Snapshot) -> List<Text> {
  var remarks = List<Text>()
  if outcome.verdict is :uncertain(doubt) {
    names = doubt.stations.map(station => quoted_name(station, snapshot))
    remarks.push("depends on offline {names.join(", ")}")
    if doubt.gave_up { remarks.push("too many combinations to try them all") }
  }

  for gap in outcome.gaps {
    remarks.push(match gap {
      :zero_divisor(station) => "division by zero at {quoted_name(station, snapshot)}"
      :no_neighbors(station) => "no neighbors in reach of {quoted_name(station, snapshot)}"
      :none_pass(station) => "no neighbors of {quoted_name(station, snapshot)} pass the filter"
    })
  }

  word = match outcome.verdict {
    :fired => "fired"
    :quiet => "quiet"
    :uncertain(_) => "uncertain"
  }

  [word, outcome.trigger, snapshot.stations[outcome.station].name, remarks.join("; ")]
}

// As a trigger file would write it.
fn quoted_name(station: Size, snapshot: Snapshot) -> Text {
  "\"{snapshot.stations[station].name.replace("\"", "\"\"")}\""
}
