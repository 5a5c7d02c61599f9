// Finds the stations that keep a formula from being settled.
import ./formula { Comparison, Formula, Span, Term }
import ./fraction { Fraction }
import ./range { Operator, Range }

// Returns each station once, in the snapshot's order. The list is empty just when the formula's
// estimate is settled.
pub fn stations_behind(formula: Formula, spans: [Span]) -> List<Size> {
  claim are_unknown(result, spans)

  var stations = in_formula(formula, spans)
  stations.sort()
  stations.dedup()
  stations
}

pub spec fn are_unknown(stations: [Size], spans: [Span]) -> Bool {
  every station in stations {
    station < spans.size and spans[station].low < spans[station].high
  }
}

fn in_formula(formula: Formula, spans: [Span]) -> List<Size> {
  claim are_unknown(result, spans)

  if formula.estimate(spans) is not none { return [] }
  match formula {
    :compared(comparison, term) =>
      in_term(term, Context { comparison, rest: Range.exactly(Fraction.whole(0)) }, spans)
    :negated(inner) => in_formula(inner, spans)
    :both(left, right) | :either(left, right) => in_formula(left, spans) + in_formula(right, spans)
  }
}

// How a term affects the answer: it's added to `rest`, and the total is compared with zero. This is
// what lets `max(bikes within 1km) > 12` leave out a station that has only 12 docks.
type Context { comparison: Comparison, rest: Range }

fn in_term(term: Term, context: Context, spans: [Span]) -> List<Size> {
  claim are_unknown(result, spans)

  if term is :bikes(station) and spans[station].low == spans[station].high { return [] }
  values = term.range(spans)
  if values.is_known() or context.is_settled_by(values) { return [] }
  match term {
    :constant(_) | :no_value => []
    :bikes(station) => [station]
    :reciprocal(inner) => in_term(inner, context.lost(), spans)
    :combined(operator, left, right) => {
      left_values = left.range(spans)
      right_values = right.range(spans)
      var stations = List<Size>()
      if can_matter(operator, left_values, right_values) {
        stations += in_term(left, context.beside(operator, right_values), spans)
      }

      if can_matter(operator, right_values, left_values) {
        stations += in_term(right, context.beside(operator, left_values), spans)
      }

      stations
    }
  }
}

// An operand of a minimum or a maximum doesn't matter if it can never beat the other one.
fn can_matter(operator: Operator, operand: Range, other: Range) -> Bool {
  :between(low, high) = operand else return true
  :between(other_low, other_high) = other else return true
  match operator {
    :plus | :times => true
    :lesser => not other_high.at_most(low)
    :greater => not high.at_most(other_low)
  }
}

fn Context.is_settled_by(self, values: Range) -> Bool {
  // Having no value would spoil a minimum or a maximum that this term otherwise leaves alone.
  if values is :between_or_none(_, _) { return false }
  @comparison.estimate(values.combine(:plus, @rest)) is not none
}

// The context of a term whose effect can't be traced, so that any change in it may matter.
fn Context.lost(self) -> Context { Context { ..self, rest: :anything } }

// The context of one operand, given the range of the other.
fn Context.beside(self, operator: Operator, other: Range) -> Context {
  match operator {
    :lesser | :greater => self
    :plus => Context { ..self, rest: @rest.combine(:plus, other) }
    :times => {
      :between(factor, highest) = other else return @lost()
      if factor != highest or factor.sign() == 0 { return @lost() }
      Context {
        comparison: if factor.sign() < 0 { mirrored(@comparison) } else { @comparison },
        rest: @rest.combine(:times, other.reciprocal()),
      }
    }
  }
}

// What a comparison becomes when both sides are divided by a negative number.
table mirrored(comparison: Comparison) -> Comparison {
  :less     => :greater
  :at_most  => :at_least
  :equal    => :equal
  :unequal  => :unequal
  :at_least => :at_most
  :greater  => :less
}
