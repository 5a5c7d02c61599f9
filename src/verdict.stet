// Decides whether a formula is true for all of the possible counts, for none, or for some.
import ./blame
import ./formula { Formula, Span, fits }
import ./probe

pub type Verdict = fired | quiet | uncertain(Doubt)

pub data Doubt {
  stations: List<Size>,
  gave_up: Bool,  // The search ran out of effort, so the answer might be certain after all.
} where stations.size > 0

// The search may split its ranges this many times, divided by the number of stations in doubt,
// since each of those makes a step slower. That's enough for every combination of three stations
// with 20 docks.
pub const default_effort = 30_000

pub spec fn is_always(formula: Formula, spans: [Span], answer: Bool) -> Bool {
  every counts: List<Int> {
    if fits(counts, spans) { formula.is_true(counts) == answer }
  }
}

// A verdict never says more than is true, and unless it gave up, it says no less. It never gives up
// on what the known counts settle.
pub spec fn Verdict.is_right(self, formula: Formula, spans: [Span]) -> Bool {
  match self {
    :fired => is_always(formula, spans, true)
    :quiet => is_always(formula, spans, false)
    :uncertain(doubt) => blame.are_unknown(doubt.stations, spans)
      and blame.are_all_that_matter(doubt.stations, formula, spans)
      and not (formula.is_settled(true, spans) or formula.is_settled(false, spans))
      and (doubt.gave_up
        or not (is_always(formula, spans, true) or is_always(formula, spans, false)))
  }
}

pub fn decide(formula: Formula, spans: [Span], effort: Size = default_effort) -> Verdict {
  claim result.is_right(formula, spans)

  // A formula and its negation share one search, so that it can't give up on just one of them.
  (core, is_negated) = without_negations(formula)
  verdict = examine(core, spans, effort)
  match verdict {
    :fired => certain(not is_negated)
    :quiet => certain(is_negated)
    :uncertain(_) => verdict
  }
}

pub proof fn negation_keeps_doubt(formula: Formula, spans: [Span], effort: Size) {
  claim if decide(formula, spans, effort) returns :uncertain(doubt)
      and decide(:negated(formula), spans, effort) returns negated {
    negated == :uncertain(doubt)
  }
}

fn without_negations(formula: Formula) -> (Formula, Bool) {
  claim result.0 == core_of(formula)
  claim every counts: List<Int> {
    formula.is_true(counts) == (result.0.is_true(counts) != result.1)
  }

  claim every spans: List<Span> {
    every answer: Bool {
      formula.is_settled(answer, spans) == result.0.is_settled(answer != result.1, spans)
    }
  }

  :negated(inner) = formula else return (formula, false)
  (core, is_negated) = without_negations(inner)
  (core, not is_negated)
}

spec fn core_of(formula: Formula) -> Formula {
  if formula is :negated(inner) { core_of(inner) } else { formula }
}

fn examine(formula: Formula, spans: [Span], effort: Size) -> Verdict {
  claim result.is_right(formula, spans)

  if formula.estimate(spans) is some(answer) { return certain(answer) }
  stations = blame.stations_behind(formula, spans)
  if stations.is_empty() { panic("only an unknown count can leave a formula unsettled") }

  // Most uncertain formulas differ between all stations empty and all full, and need no search.
  when_empty = answer_for(formula, spans.map(span => span.low), spans)
  when_full = answer_for(formula, spans.map(span => span.high), spans)
  if when_empty != when_full { return :uncertain(Doubt { stations, gave_up: false }) }

  // The probe has splits of its own, so that a wrong guess can't keep the search from finishing.
  var splits_left: Size = effort / stations.size, probe_splits_left = splits_left
  if probe.toward(not when_empty, formula, spans) is some(narrowed)
      and search(formula, narrowed, when_empty, edit probe_splits_left) is :exception {
    return :uncertain(Doubt { stations, gave_up: false })
  }

  match search(formula, spans, when_empty, edit splits_left) {
    :no_exception => certain(when_empty)
    :exception => :uncertain(Doubt { stations, gave_up: false })
    :gave_up => :uncertain(Doubt { stations, gave_up: true })
  }
}

fn certain(answer: Bool) -> Verdict {
  if answer { :fired } else { :quiet }
}

// The formula's answer for one choice of counts.
fn answer_for(formula: Formula, counts: [Int], spans: [Span]) -> Bool {
  proved require fits(counts, spans)
  claim not is_always(formula, spans, not result)

  exact = counts.map(count => Span { low: count, high: count })
  formula.estimate(exact) else panic("known counts settle any formula")
}

type Finding = no_exception | exception | gave_up

// Looks for counts at which the formula doesn't give the expected answer. It halves one station's
// range at a time, until the estimate is settled in each piece.
fn search(formula: Formula, spans: [Span], expected: Bool, edit splits_left: Size) -> Finding {
  claim if result is :no_exception { is_always(formula, spans, expected) }
  claim if result is :exception { not is_always(formula, spans, expected) }

  if formula.estimate(spans) is some(answer) {
    prove fits(spans.map(span => span.low), spans)
    return if answer == expected { :no_exception } else { :exception }
  }

  if splits_left == 0 { return :gave_up }
  splits_left -= 1
  station = blame.stations_behind(formula, spans).max_by(at => spans[at].high - spans[at].low)
    else panic("only an unknown count can leave a formula unsettled")
  (lower, upper) = halves(spans, station)
  finding = search(formula, lower, expected, edit splits_left)
  if finding is :no_exception {
    search(formula, upper, expected, edit splits_left)
  } else {
    finding
  }
}

fn halves(spans: [Span], station: Size) -> (List<Span>, List<Span>) {
  proved require station < spans.size and spans[station].low < spans[station].high
  claim every counts: List<Int> {
    fits(counts, spans) == (fits(counts, result.0) or fits(counts, result.1))
  }

  span = spans[station]
  middle = span.low + (span.high - span.low) / 2
  var lower = copy spans, upper = copy spans
  lower[station] = Span { low: span.low, high: middle }
  upper[station] = Span { low: middle + 1, high: span.high }
  (lower, upper)
}
