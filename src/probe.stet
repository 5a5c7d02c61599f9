// Looks for counts that change a formula's answer, where all stations empty and all full don't.
// It may need some of each, and a filtered number may need a count in between.
import ./formula { Formula, Span, Term, fits }
import ./lookup { Lookup }
import ./mean { Mean }
import ./pull { lie_within }

// For each station, the counts at which one of its shares is at an extreme.
type Candidates = Map<Size, List<Int>>

// Pins the stations that push the formula just one way, gives each listed station in turn a count
// that leaves room for the answer, and returns the spans that are left. The second step is a guess,
// but it's right for one comparison of a plain number, whose estimate is exact. Returns none if it
// gets stuck, or has nothing to narrow.
pub fn toward(answer: Bool, formula: Formula, spans: [Span]) -> List<Span>? {
  claim if result is some(narrowed) {
    every counts: List<Int> {
      if fits(counts, narrowed) { fits(counts, spans) }
    }
  }

  pinned = pull.pin(answer, formula, spans)
  lookups = in_formula(formula)
  if lookups.is_empty() and pinned == spans { return none }

  // Where two comparisons compete for the stations, it helps to begin with what the first one
  // needs.
  narrow(answer, formula, pinned, candidates(lookups, greatest_first: true))
    else narrow(answer, formula, pinned, candidates(lookups, greatest_first: false))
}

fn candidates(lookups: [read Lookup], greatest_first: Bool) -> Candidates {
  var found = Candidates()
  for lookup in lookups {
    var extremes = lookup.extreme_counts()
    if greatest_first { extremes.reverse() }
    edit counts = found.get_or_insert(lookup.station, [])
    for count in extremes { counts.push_unique(count) }
  }

  found
}

fn narrow(answer: Bool, formula: Formula, spans: [Span], choices: Candidates) -> List<Span>? {
  claim if result is some(narrowed) { lie_within(narrowed, spans) }

  var narrowed = copy spans
  for station, counts in choices {
    var estimate: Bool? = not answer
    for count in counts {
      if not (spans[station].low <= count <= spans[station].high) { continue }
      narrowed[station] = Span { low: count, high: count }
      estimate = formula.estimate(narrowed)
      if estimate != (not answer) { break }
    }

    if estimate is some(found) {
      return if found == answer { narrowed } else { none }
    }
  }

  narrowed
}

fn in_formula(formula: Formula) -> List<read Lookup> {
  match formula {
    :compared(_, term) => in_term(term)
    :negated(inner) => in_formula(inner)
    :both(left, right) | :either(left, right) => in_formula(left) + in_formula(right)
  }
}

fn in_term(term: Term) -> List<read Lookup> {
  match term {
    :constant(_) | :no_value | :bikes(_) => []
    :reciprocal(inner) => in_term(inner)
    :combined(_, left, right) => in_term(left) + in_term(right)
    :filtered(pool) | :average(Mean { pool }) => {
      var found = List<read Lookup>()
      for member in pool.open {
        if member is :listed(lookup) { found.push(lookup) }
      }

      found
    }
  }
}
