// Decides whether a formula is true for all of the possible counts, for none, or for some.
import ./blame
import ./formula { Formula, Span, is_always }
import ./search

pub type Verdict = fired | quiet | uncertain(Doubt)

pub data Doubt {
  stations: List<Size>,
  gave_up: Bool,  // The search ran out of effort, so the answer might be certain after all.
} where stations.size > 0

// The search may split its ranges this many times, divided by the number of stations in doubt,
// since each of those makes a step slower. That's enough for every combination of three stations
// with 20 docks.
pub const default_effort = 30_000

// A verdict never says more than is true, and unless it gave up, it says no less. It never gives up
// on what the known counts settle.
pub spec fn Verdict.is_right(self, formula: Formula, spans: [Span]) -> Bool {
  match self {
    :fired => is_always(formula, spans, true)
    :quiet => is_always(formula, spans, false)
    :uncertain(doubt) => blame.are_unknown(doubt.stations, spans)
      and blame.are_all_that_matter(doubt.stations, formula, spans)
      and not (formula.is_settled(true, spans) or formula.is_settled(false, spans))
      and (doubt.gave_up
        or not (is_always(formula, spans, true) or is_always(formula, spans, false)))
  }
}

pub fn decide(formula: Formula, spans: [Span], effort: Size = default_effort) -> Verdict {
  claim result.is_right(formula, spans)

  // A formula and its negation share one search, so that it can't give up on just one of them.
  (core, is_negated) = without_negations(formula)
  verdict = examine(core, spans, effort)
  match verdict {
    :fired => certain(not is_negated)
    :quiet => certain(is_negated)
    :uncertain(_) => verdict
  }
}

pub proof fn negation_keeps_doubt(formula: Formula, spans: [Span], effort: Size) {
  claim if decide(formula, spans, effort) returns :uncertain(doubt)
      and decide(:negated(formula), spans, effort) returns negated {
    negated == :uncertain(doubt)
  }
}

fn without_negations(formula: Formula) -> (Formula, Bool) {
  claim result.0 == core_of(formula)
  claim every counts: List<Int> {
    formula.is_true(counts) == (result.0.is_true(counts) != result.1)
  }

  claim every spans: List<Span> {
    every answer: Bool {
      formula.is_settled(answer, spans) == result.0.is_settled(answer != result.1, spans)
    }
  }

  :negated(inner) = formula else return (formula, false)
  (core, is_negated) = without_negations(inner)
  (core, not is_negated)
}

spec fn core_of(formula: Formula) -> Formula {
  if formula is :negated(inner) { core_of(inner) } else { formula }
}

fn examine(formula: Formula, spans: [Span], effort: Size) -> Verdict {
  claim result.is_right(formula, spans)

  // The ranges of its terms settle most formulas.
  if formula.estimate(spans) is some(answer) { return certain(answer) }

  stations = blame.stations_behind(formula, spans)
  if stations.is_empty() { panic("only an unknown count can leave a formula unsettled") }

  // The formula gives one answer with every station empty, so it's certain unless it can also give
  // the other.
  when_empty = search.answer_for(formula, spans.map(span => span.low), spans)
  match search.look_for(not when_empty, formula, spans, max_splits: effort / stations.size) {
    :impossible => certain(when_empty)
    :found => :uncertain(Doubt { stations, gave_up: false })
    :gave_up => :uncertain(Doubt { stations, gave_up: true })
  }
}

fn certain(answer: Bool) -> Verdict {
  if answer { :fired } else { :quiet }
}
