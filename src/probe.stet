// Looks for counts that change a formula's answer, where it has filtered numbers. Those needn't be
// at their least or their greatest when a station is empty or full.
import ./formula { Formula, Span, Term, fits }
import ./lookup { Lookup }
import ./mean { Mean }

// For each station, the counts at which one of its shares is at an extreme.
type Candidates = Map<Size, List<Int>>

// Gives each listed station in turn a count that leaves room for the answer, and returns the spans
// that are left. This is a guess, but it's right for one comparison of a plain number, whose
// estimate is exact. Returns none if it gets stuck, or no station is listed.
pub fn toward(answer: Bool, formula: Formula, spans: [Span]) -> List<Span>? {
  claim if result is some(narrowed) {
    every counts: List<Int> {
      if fits(counts, narrowed) { fits(counts, spans) }
    }
  }

  lookups = in_formula(formula)
  if lookups.is_empty() { return none }

  // Where two comparisons compete for the stations, it helps to begin with what the first one
  // needs.
  narrow(answer, formula, spans, candidates(lookups, greatest_first: true))
    else narrow(answer, formula, spans, candidates(lookups, greatest_first: false))
}

fn candidates(lookups: [read Lookup], greatest_first: Bool) -> Candidates {
  var found = Candidates()
  for lookup in lookups {
    var extremes = lookup.extreme_counts()
    if greatest_first { extremes.reverse() }
    edit counts = found.get_or_insert(lookup.station, [])
    for count in extremes { counts.push_unique(count) }
  }

  found
}

fn narrow(answer: Bool, formula: Formula, spans: [Span], choices: Candidates) -> List<Span>? {
  claim if result is some(narrowed) { lie_within(narrowed, spans) }

  var narrowed = copy spans
  for station, counts in choices {
    var estimate: Bool? = not answer
    for count in counts {
      if not (spans[station].low <= count <= spans[station].high) { continue }
      narrowed[station] = Span { low: count, high: count }
      estimate = formula.estimate(narrowed)
      if estimate != (not answer) { break }
    }

    if estimate is some(found) {
      return if found == answer { narrowed } else { none }
    }
  }

  narrowed
}

spec fn lie_within(inner: [Span], outer: [Span]) -> Bool {
  inner.size == outer.size
    and every i, span in inner { outer[i].low <= span.low and span.high <= outer[i].high }
}

fn in_formula(formula: Formula) -> List<read Lookup> {
  match formula {
    :compared(_, term) => in_term(term)
    :negated(inner) => in_formula(inner)
    :both(left, right) | :either(left, right) => in_formula(left) + in_formula(right)
  }
}

fn in_term(term: Term) -> List<read Lookup> {
  match term {
    :constant(_) | :no_value | :bikes(_) => []
    :reciprocal(inner) => in_term(inner)
    :combined(_, left, right) => in_term(left) + in_term(right)
    :filtered(pool) | :average(Mean { pool }) => {
      var found = List<read Lookup>()
      for member in pool.open {
        if member is :listed(lookup) { found.push(lookup) }
      }

      found
    }
  }
}
