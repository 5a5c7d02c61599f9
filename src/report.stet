// Runs the triggers, and words their results.
import unicode
import ./snapshot { Snapshot }
import ./syntax { Trigger }
import ./translate { Gap }
import ./verdict { Verdict }

pub data Outcome { trigger: Text, station: Size, verdict: Verdict, gaps: List<Gap> }

// The outcomes are in the order of the triggers, and then of the stations.
pub fn run(
  triggers: [Trigger],
  snapshot: Snapshot,
  effort: Size = verdict.default_effort,
) -> List<Outcome> {
  spans = snapshot.spans()
  var outcomes = List<Outcome>()
  for trigger in triggers {
    (first, end) = if trigger.station is some(only) { (only, only + 1) } else { (0, spans.size) }
    for station in first..end {
      translation = translate.translate(trigger.condition, station, snapshot)
      outcomes.push(Outcome {
        trigger: trigger.name,
        station,
        verdict: verdict.decide(translation.formula, spans, effort),
        gaps: translation.gaps,
      })
    }
  }

  outcomes
}

// One line for each outcome, in aligned columns.
pub fn table(outcomes: [Outcome], snapshot: Snapshot) -> Text {
  unicode.format_table(outcomes.map(outcome => cells(outcome, snapshot)), [])
}

fn cells(outcome: Outcome, snapshot: Snapshot) -> List<Text> {
  var remarks = List<Text>()
  if outcome.verdict is :uncertain(doubt) {
    names = doubt.stations.map(station => quoted_name(station, snapshot))
    remarks.push("depends on offline {names.join(", ")}")
    if doubt.gave_up { remarks.push("too many combinations to try them all") }
  }

  for gap in outcome.gaps {
    remarks.push(match gap {
      :zero_divisor(station) => "division by zero at {quoted_name(station, snapshot)}"
      :no_neighbors(station) => "no neighbors in reach of {quoted_name(station, snapshot)}"
    })
  }

  word = match outcome.verdict {
    :fired => "fired"
    :quiet => "quiet"
    :uncertain(_) => "uncertain"
  }

  [word, outcome.trigger, snapshot.stations[outcome.station].name, remarks.join("; ")]
}

// As a trigger file would write it.
fn quoted_name(station: Size, snapshot: Snapshot) -> Text {
  "\"{snapshot.stations[station].name.replace("\"", "\"\"")}\""
}
