// Guesses counts for the offline neighbors in a formula's filtered numbers. Such a number may be
// least or greatest at a count between empty and full.
import ./formula { Formula, Span, Term, lie_within }
import ./lookup { Extreme, Lookup }
import ./mean { Mean }

// A station takes the first count that doesn't rule out the wanted answer. Where two comparisons
// compete for the stations, it helps to begin with what the first one needs. That could be at
// either end of this list, so it's tried in both orders.
const first_order: List<Extreme> = [:greatest, :least, :no_value, :left_out]
const second_order: List<Extreme> = first_order.reversed()

// Gives each station that has a lookup a count, and returns the spans that are left, or none if it
// gets stuck. It never goes back on a choice, so it's only a guess. But it's right for one
// comparison of a plain number, whose estimate is exact.
pub fn guess_counts(wanted: Bool, formula: Formula, spans: [Span]) -> List<Span>? {
  claim if result is some(guessed) { lie_within(guessed, spans) }

  lookups = in_formula(formula)
  choose_in_turn(wanted, formula, spans, candidates(lookups, first_order))
    else choose_in_turn(wanted, formula, spans, candidates(lookups, second_order))
}

// For each station, the counts at which one of its shares is at an extreme.
type Candidates = Map<Size, List<Int>>

fn candidates(lookups: [read Lookup], order: [Extreme]) -> Candidates {
  var found = Candidates()
  for lookup in lookups {
    edit counts = found.get_or_insert(lookup.station, [])
    for extreme in order {
      if lookup.count_at(extreme) is some(count) { counts.push_unique(count) }
    }
  }

  found
}

// Where a choice leaves the wanted answer.
type Progress = reached | still_open | stuck

fn choose_in_turn(
  wanted: Bool,
  formula: Formula,
  spans: [Span],
  choices: Candidates,
) -> List<Span>? {
  claim if result is some(guessed) { lie_within(guessed, spans) }

  var guessed = copy spans
  for station, counts in choices {
    match choose(wanted, formula, station, counts, edit guessed) {
      :reached => break
      :still_open => {}
      :stuck => return none
    }
  }

  guessed
}

// Sets the station to the first of the counts that doesn't rule out the wanted answer.
fn choose(
  wanted: Bool,
  formula: Formula,
  station: Size,
  counts: [Int],
  edit spans: List<Span>,
) -> Progress {
  claim lie_within(spans, old spans)

  span = spans[station]
  for count in counts {
    if not (span.low <= count <= span.high) { continue }
    spans[station] = Span { low: count, high: count }
    answer = formula.estimate(spans) else return :still_open
    if answer == wanted { return :reached }
  }

  :stuck
}

fn in_formula(formula: Formula) -> List<read Lookup> {
  match formula {
    :compared(_, term) => in_term(term)
    :negated(inner) => in_formula(inner)
    :both(left, right) | :either(left, right) => in_formula(left) + in_formula(right)
  }
}

fn in_term(term: Term) -> List<read Lookup> {
  match term {
    :constant(_) | :no_value | :bikes(_) => []
    :reciprocal(inner) => in_term(inner)
    :combined(_, left, right) => in_term(left) + in_term(right)
    :filtered(pool) | :average(Mean { pool }) => {
      var found = List<read Lookup>()
      for member in pool.open {
        if member is :listed(lookup) { found.push(lookup) }
      }

      found
    }
  }
}
