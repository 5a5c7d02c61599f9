// Finds the stations that keep a formula from being settled.
part proofs/blame

import ./algebra { add }
import ./formula { Comparison, Formula, Span, Term, fits }
import ./fraction { Fraction }
import ./mean { Mean }
import ./pool { Member, Pool, next_member }
import ./range { Operator, Range }
import ./ratio { Ratio }
import ./share { ExactShare, Extent, join_all, joins_early }

// Returns each station once, in the snapshot's order. The list is empty just when the formula's
// estimate is settled.
pub fn stations_behind(formula: Formula, spans: [Span]) -> List<Size> {
  claim are_unknown(result, spans)
  claim are_all_that_matter(result, formula, spans)

  var stations = in_formula(formula, spans)
  spec found = stations
  stations.sort()
  stations.dedup()
  prove every station in found { stations.has(station) }
  stations
}

pub spec fn are_unknown(stations: [Size], spans: [Span]) -> Bool {
  every station in stations {
    station < spans.size and spans[station].low < spans[station].high
  }
}

// Once these stations are counted, no other can change the answer.
pub spec fn are_all_that_matter(stations: [Size], formula: Formula, spans: [Span]) -> Bool {
  every a: List<Int> {
    every b: List<Int> {
      if agree(a, b, stations, spans) { formula.is_true(a) == formula.is_true(b) }
    }
  }
}

// Whether both lists of counts are possible, and they're the same at these stations.
pub spec fn agree(a: [Int], b: [Int], stations: [Size], spans: [Span]) -> Bool {
  fits(a, spans)
    and fits(b, spans)
    and every station in stations { a.get(station) == b.get(station) }
}

fn in_formula(formula: Formula, spans: [Span]) -> List<Size> {
  claim are_unknown(result, spans)
  claim are_all_that_matter(result, formula, spans)

  if formula.estimate(spans) is not none { return [] }
  match formula {
    :compared(comparison, term) => {
      context = Context { comparison, rest: Range.exactly(Fraction.whole(0)) }
      prove every x: Ratio? {
        every y: Ratio? {
          if context.confuses(x, y) { comparison.is_true(x) == comparison.is_true(y) }
        }
      } by {
        gives_one_answer(context, x, y)
      }

      in_term(term, context, spans)
    }
    :negated(inner) => in_formula(inner, spans)
    :both(left, right) | :either(left, right) => in_formula(left, spans) + in_formula(right, spans)
  }
}

// How a term affects the answer: it's added to `rest`, and the total is compared with zero. This is
// what lets `max(bikes within 1km) > 12` leave out a station that has only 12 docks.
type Context { comparison: Comparison, rest: Range }

// Whether the comparison can't tell two values of the term apart, whatever the rest comes to.
spec fn Context.confuses(self, x: Ratio?, y: Ratio?) -> Bool {
  every rest: Ratio? {
    if @rest.holds(rest) {
      side(@comparison, add(x, rest)) == side(@comparison, add(y, rest))
    }
  }
}

// Which side of the comparison's limit a total is on. Only `==` and `!=` have a third, at zero.
spec fn side(comparison: Comparison, total: Ratio?) -> Int? {
  sign = (try total).sign()
  match comparison {
    :less | :at_least => if sign < 0 { -1 } else { 1 }
    :at_most | :greater => if sign > 0 { 1 } else { -1 }
    :equal | :unequal => sign
  }
}

fn in_term(term: Term, context: Context, spans: [Span]) -> List<Size> {
  claim are_unknown(result, spans)
  claim every a: List<Int> {
    every b: List<Int> {
      if agree(a, b, result, spans) { context.confuses(term.value(a), term.value(b)) }
    }
  }

  if term is :bikes(station) and spans[station].low == spans[station].high { return [] }
  values = term.range(spans)
  if values.is_known() or context.is_settled_by(values) { return [] }
  match term {
    :constant(_) | :no_value => []
    :bikes(station) => [station]
    :reciprocal(inner) => in_term(inner, context.lost(), spans)
    :filtered(pool) => in_pool(pool, context, spans)
    :average(mean) => in_mean(mean, context, spans)
    :combined(operator, left, right) => {
      left_values = left.range(spans)
      right_values = right.range(spans)
      in_left = in_operand(left, left_values, operator, right_values, context, spans)
      in_right = in_operand(right, right_values, operator, left_values, context, spans)

      // The counts can be changed in one operand, and then in the other.
      prove every a: List<Int> {
        every b: List<Int> {
          if agree(a, b, in_left + in_right, spans) {
            context.confuses(term.value(a), term.value(b))
          }
        }
      } by {
        prove agree(a, b, in_left, spans) and agree(a, b, in_right, spans)
        one_at_a_time(
          context,
          operator,
          left.value(a),
          left.value(b),
          right.value(a),
          right.value(b),
        )
      }

      in_left + in_right
    }
  }
}

fn in_operand(
  operand: Term,
  values: Range,
  operator: Operator,
  other: Range,
  context: Context,
  spans: [Span],
) -> List<Size> {
  proved require every counts: List<Int> {
    if fits(counts, spans) { values.holds(operand.value(counts)) }
  }

  claim are_unknown(result, spans)
  claim every a: List<Int> {
    every b: List<Int> {
      every z: Ratio? {
        if agree(a, b, result, spans) and other.holds(z) {
          context.confuses(operator.apply(operand.value(a), z), operator.apply(operand.value(b), z))
        }
      }
    }
  }

  if not can_matter(operator, values, other) { return [] }
  in_term(operand, context.beside(operator, other), spans)
}

// An operand of a minimum or a maximum doesn't matter if it can never beat the other one.
fn can_matter(operator: Operator, operand: Range, other: Range) -> Bool {
  claim every x: Ratio? {
    every z: Ratio? {
      if not result and operand.holds(x) and other.holds(z) { operator.apply(x, z) == z }
    }
  }

  :between(low, high) = operand else return true
  :between(other_low, other_high) = other else return true
  match operator {
    :plus | :times => true
    :lesser => not other_high.at_most(low)
    :greater => not high.at_most(other_low)
  }
}

fn in_pool(pool: Pool, context: Context, spans: [Span]) -> List<Size> {
  claim are_unknown(result, spans)
  claim every a: List<Int> {
    every b: List<Int> {
      if agree(a, b, result, spans) {
        context.confuses(pool.share(a).total(pool.operator), pool.share(b).total(pool.operator))
      }
    }
  }

  known = Extent.exactly(pool.known)
  var stations = List<Size>()
  for at, member in pool.open {
    invariant every a: List<Int> {
      every b: List<Int> {
        if agree(a, b, stations, spans) { context.confuses_members(pool, at, a, b) }
      }
    }

    spec before = stations
    with_known = known.join(pool.operator, member.extent(spans))
    if not context.ignores(pool.operator, with_known) {
      stations.append(in_member(member, context, spans))
    }

    prove every a: List<Int> {
      every b: List<Int> {
        if agree(a, b, stations, spans) { context.confuses_members(pool, at + 1, a, b) }
      }
    } by {
      if agree(a, b, stations, spans) {
        prove agree(a, b, before, spans)
        one_more_member(context, pool, at, a, b)
      }
    }
  }

  stations
}

// Whether it makes no difference which of these shares some of the neighbors give.
fn Context.ignores(self, operator: Operator, shares: Extent) -> Bool {
  claim every x: ExactShare {
    every y: ExactShare {
      if result and shares.holds(x) and shares.holds(y) { @confuses_shares(operator, x, y) }
    }
  }

  match operator {
    :plus | :times => shares.total(operator).is_known()
    :lesser | :greater => match shares {
      :nothing => true
      :sometimes(_) => false
      :always(values) => values.is_known() or @is_settled_by(values)
    }
  }
}

// Even a neighbor that can only give zero matters to an average, if it may be left out.
fn in_mean(mean: Mean, context: Context, spans: [Span]) -> List<Size> {
  claim are_unknown(result, spans)
  claim every a: List<Int> {
    every b: List<Int> {
      if agree(a, b, result, spans) { mean.value(a) == mean.value(b) }
    }
  }

  var stations = List<Size>()
  for member in mean.pool.open {
    if member.extent(spans).known() is none { stations.append(in_member(member, context, spans)) }
  }

  prove every a: List<Int> {
    every b: List<Int> {
      if agree(a, b, stations, spans) {
        mean.pool.open.map(member => member.share(a))
          == mean.pool.open.map(member => member.share(b))
      }
    }
  }

  stations
}

fn in_member(member: Member, context: Context, spans: [Span]) -> List<Size> {
  claim are_unknown(result, spans)
  claim every a: List<Int> {
    every b: List<Int> {
      if agree(a, b, result, spans) { member.share(a) == member.share(b) }
    }
  }

  match member {
    :tested(filter, term) => in_formula(filter, spans) + in_term(term, context.lost(), spans)
    :listed(lookup) => {
      span = spans[lookup.station]
      if span.low == span.high { [] } else { [lookup.station] }
    }
  }
}

fn Context.is_settled_by(self, values: Range) -> Bool {
  claim every x: Ratio? {
    every y: Ratio? {
      if result and values.holds(x) and values.holds(y) { @confuses(x, y) }
    }
  }

  // Having no value would spoil a minimum or a maximum that this term otherwise leaves alone.
  if values is :between_or_none(_, _) { return false }
  @comparison.estimate(values.combine(:plus, @rest)) is not none
}

// The context of a term whose effect can't be traced, so that any change in it may matter.
fn Context.lost(self) -> Context {
  claim every x: Ratio? {
    every y: Ratio? {
      if result.confuses(x, y) { x == y }
    }
  } by {
    tells_all_apart(result, x, y)
  }

  Context { ..self, rest: :anything }
}

// The context of one operand, given the range of the other.
fn Context.beside(self, operator: Operator, other: Range) -> Context {
  claim every x: Ratio? {
    every y: Ratio? {
      every z: Ratio? {
        if other.holds(z) and result.confuses(x, y) {
          @confuses(operator.apply(x, z), operator.apply(y, z))
        }
      }
    }
  } by {
    match operator {
      :lesser | :greater => through_extreme(self, operator, x, y, z)
      :plus => through_sum(self, result, x, y, z)
      :times => if x != y and z is some(factor) { through_product(self, result, x, y, factor) }
    }
  }

  match operator {
    :lesser | :greater => self
    :plus => Context { ..self, rest: @rest.combine(:plus, other) }
    :times => {
      :between(factor, highest) = other else return @lost()
      if factor != highest or factor.sign() == 0 { return @lost() }
      Context {
        comparison: if factor.sign() < 0 { mirrored(@comparison) } else { @comparison },
        rest: @rest.combine(:times, other.reciprocal()),
      }
    }
  }
}

// What a comparison becomes when both sides are divided by a negative number.
table mirrored(comparison: Comparison) -> Comparison {
  :less     => :greater
  :at_most  => :at_least
  :equal    => :equal
  :unequal  => :unequal
  :at_least => :at_most
  :greater  => :less
}
