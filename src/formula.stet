// A trigger's condition at one station, written in terms of the counts that aren't known.
import ./fraction { Fraction }
import ./height { Height }
import ./mean { Mean }
import ./pool { Pool }
import ./range { Operator, Range }
import ./ratio { Ratio }

// The bikes that a station may hold, with both ends included.
pub data Span { low: Int, high: Int } where 0 <= low <= high

pub type Term =
  | constant(Fraction)
  | no_value
  | bikes(station: Size)
  | reciprocal(Term)
  | combined(Operator, Term, Term)
  | filtered(Pool)
  | average(Mean)

pub type Formula =
  | compared(Comparison, Term)  // The term is compared with zero.
  | negated(Formula)
  | both(Formula, Formula)
  | either(Formula, Formula)

pub type Comparison = less | at_most | equal | unequal | at_least | greater

// Whether `counts` has a possible number of bikes for each station.
pub spec fn fits(counts: [Int], spans: [Span]) -> Bool {
  counts.size == spans.size
    and every i in 0..spans.size { spans[i].low <= counts[i] <= spans[i].high }
}

// Whether each inner span is part of the outer one for the same station.
pub spec fn lie_within(inner: [Span], outer: [Span]) -> Bool {
  inner.size == outer.size
    and every i, span in inner { outer[i].low <= span.low and span.high <= outer[i].high }
}

// The code panics at a station that's outside the snapshot, so its count here doesn't matter.
pub spec fn bikes_at(station: Int, counts: [Int]) -> Ratio {
  ratio.whole(counts.get(station) else 0)
}

// What a term means, once every station's count is given.
pub spec fn Term.value(self, counts: [Int]) -> Ratio? {
  match self {
    :constant(number) => number.exact()
    :no_value => none
    :bikes(station) => bikes_at(station, counts)
    :reciprocal(inner) => range.reciprocal_of(inner.value(counts))
    :combined(operator, left, right) => operator.apply(left.value(counts), right.value(counts))
    :filtered(pool) => pool.share(counts).total(pool.operator)
    :average(mean) => mean.value(counts)
  }
}

// What a formula means, once every station's count is given.
pub spec fn Formula.is_true(self, counts: [Int]) -> Bool {
  match self {
    :compared(comparison, term) => comparison.is_true(term.value(counts))
    :negated(inner) => not inner.is_true(counts)
    :both(left, right) => left.is_true(counts) and right.is_true(counts)
    :either(left, right) => left.is_true(counts) or right.is_true(counts)
  }
}

// Whether the formula gives this answer at all of the possible counts.
pub spec fn is_always(formula: Formula, spans: [Span], answer: Bool) -> Bool {
  every counts: List<Int> {
    if fits(counts, spans) { formula.is_true(counts) == answer }
  }
}

pub spec fn Comparison.is_true(self, value: Ratio?) -> Bool {
  number = value else return false
  match self {
    :less => number.top < 0
    :at_most => number.top <= 0
    :equal => number.top == 0
    :unequal => number.top != 0
    :at_least => number.top >= 0
    :greater => number.top > 0
  }
}

// Whether each station is at one end of its span in `from`, and at the other in `to`.
pub spec fn are_opposite(from: [Int], to: [Int], spans: [Span]) -> Bool {
  fits(from, spans) and fits(to, spans) and every i, span in spans {
    min(from[i], to[i]) == span.low and max(from[i], to[i]) == span.high
  }
}

pub spec fn gains(station: Int, from: [Int], to: [Int]) -> Bool {
  bikes_at(station, from).top <= bikes_at(station, to).top
}

// Whether every count that the term mentions pushes it up, or leaves it alone, on the way from one
// list of counts to the other.
pub spec fn Term.rises(self, from: [Int], to: [Int]) -> Bool {
  match self {
    :constant(_) => true
    :no_value | :filtered(_) | :average(_) => false
    :bikes(station) => gains(station, from, to)
    :reciprocal(inner) =>
      inner.rises(to, from) and range.keeps_sign(inner.value(from), inner.value(to))
    :combined(:times, left, right) => {
      if left is :constant(factor) {
        if factor.exact().sign() >= 0 and right.rises(from, to) { return true }
        if factor.exact().sign() <= 0 and right.rises(to, from) { return true }
      }

      left.rises(from, to)
        and range.is_nonnegative(left.value(from))
        and right.rises(from, to)
        and range.is_nonnegative(right.value(from))
    }
    :combined(_, left, right) => left.rises(from, to) and right.rises(from, to)
  }
}

// Whether the known counts settle the formula.
pub spec fn Formula.is_settled(self, answer: Bool, spans: [Span]) -> Bool {
  match self {
    :compared(comparison, term) => any from: List<Int> {
      any to: List<Int> {
        are_opposite(from, to, spans) and comparison.is_settled(answer, term, from, to)
      }
    }
    :negated(inner) => inner.is_settled(not answer, spans)
    :both(left, right) if answer => left.is_settled(true, spans) and right.is_settled(true, spans)
    :both(left, right) => left.is_settled(false, spans) or right.is_settled(false, spans)
    :either(left, right) if answer => left.is_settled(true, spans) or right.is_settled(true, spans)
    :either(left, right) => left.is_settled(false, spans) and right.is_settled(false, spans)
  }
}

pub spec fn Comparison.is_settled(self, answer: Bool, term: Term, from: [Int], to: [Int]) -> Bool {
  opaque
  (least, greatest) = (term.value(from), term.value(to))
  crosses_zero = Comparison.less.is_true(least) and Comparison.greater.is_true(greatest)
  term.rises(from, to)
    and @is_true(least) == answer
    and @is_true(greatest) == answer
    and not crosses_zero
}

pub fn Term.range(self, spans: [Span]) -> Range {
  claim every counts: List<Int> {
    if fits(counts, spans) { result.holds(@value(counts)) }
  }

  // A part with no limits would hide whatever the known counts say about the whole.
  claim result is not :anything

  claim every from: List<Int> {
    every to: List<Int> {
      if are_opposite(from, to, spans) and @rises(from, to) {
        result.runs(@value(from), @value(to))
      }
    }
  } by {
    prove are_opposite(to, from, spans)
  }

  match self {
    :constant(number) => Range.exactly(number)
    :no_value => :no_value
    :bikes(station) =>
      :between(Fraction.whole(spans[station].low), Fraction.whole(spans[station].high))
    :reciprocal(inner) => {
      divisors = inner.range(spans)
      inverse = divisors.reciprocal()
      if inverse is :anything {
        divisors.reciprocal_within(inner.reciprocal_limit(spans))
      } else {
        inverse
      }
    }
    :combined(operator, left, right) => left.range(spans).combine(operator, right.range(spans))
    :filtered(pool) => pool.extent(spans).total(pool.operator)
    :average(mean) => mean.range(spans)
  }
}

// The farthest from zero that 1 divided by the term can be. Counts are whole, so there's a limit.
fn Term.reciprocal_limit(self, spans: [Span]) -> Fraction {
  claim every counts: List<Int> {
    if fits(counts, spans) { range.is_within(range.reciprocal_of(@value(counts)), result) }
  } by {
    if @value(counts) is some(x) and @scale() is some(scale) {
      ratio.reciprocal_is_limited(x, scale.exact())
    }
  }

  // Every term has a height, but for a sum, a scale gives a much closer limit.
  limit = @height(spans).reciprocal().limit()
  if @scale() is some(scale) { scale.lesser(limit) } else { limit }
}

pub fn Term.height(self, spans: [Span]) -> Height {
  claim every counts: List<Int> {
    if fits(counts, spans) { result.covers(@value(counts)) }
  }

  match self {
    :constant(number) => Height.of(number)
    :no_value => Height.up_to(0)
    :bikes(station) => Height.up_to(spans[station].high)
    :reciprocal(inner) => inner.height(spans).reciprocal()
    :combined(operator, left, right) => left.height(spans).combine(operator, right.height(spans))
    :filtered(pool) => pool.height(spans)
    :average(mean) => mean.height(spans)
  }
}

// A factor that makes the term a whole number, whatever the counts. There's none if it divides by
// an unknown, or has a filter.
fn Term.scale(self) -> Fraction? {
  claim if result is some(scale) { scale.exact().sign() > 0 }
  claim if result is some(scale) {
    every counts: List<Int> { range.is_whole_at(@value(counts), scale) }
  }

  match self {
    :no_value | :reciprocal(_) | :filtered(_) | :average(_) => none
    :bikes(_) => Fraction.whole(1)
    :constant(number) => scale_of(number)
    :combined(operator, left, right) => operator.scale(try left.scale(), try right.scale())
  }
}

fn scale_of(number: Fraction) -> Fraction {
  claim result.exact().sign() > 0 and range.is_whole_at(number.exact(), result)

  proof ratio.reciprocal_cancels(number.exact())
  inverse = number.reciprocal() else return Fraction.whole(1)
  if inverse.sign() > 0 { return inverse }
  proof ratio.times_associates(number.exact(), inverse.exact(), ratio.whole(-1))
  inverse.negative()
}

// Returns the formula's answer if the ranges of its terms settle it. This treats each mention of a
// station as a separate unknown, so it may return none where the answer is in fact certain.
pub fn Formula.estimate(self, spans: [Span]) -> Bool? {
  claim if result is some(answer) {
    every counts: List<Int> {
      if fits(counts, spans) { @is_true(counts) == answer }
    }
  }

  claim if @is_settled(true, spans) { result == true }
  claim if @is_settled(false, spans) { result == false }

  match self {
    :compared(comparison, term) => comparison.estimate(term.range(spans))
    :negated(inner) => not (try inner.estimate(spans))
    :both(left, right) => join(left.estimate(spans), right.estimate(spans), decisive: false)
    :either(left, right) => join(left.estimate(spans), right.estimate(spans), decisive: true)
  }
}

// One side that gives the decisive answer is enough, whatever the other gives.
fn join(left: Bool?, right: Bool?, decisive: Bool) -> Bool? {
  if left == decisive or right == decisive { return decisive }
  if left is none or right is none { none } else { not decisive }
}

// Returns the answer if it's the same throughout the range.
pub fn Comparison.estimate(self, values: Range) -> Bool? {
  claim if result is some(answer) {
    every value: Ratio? {
      if values.holds(value) { @is_true(value) == answer }
    }
  }

  match values {
    :no_value => false
    :anything => none
    :between(low, high) => @throughout(low, high)
    :between_or_none(low, high) => if @throughout(low, high) == false { false } else { none }
  }
}

fn Comparison.throughout(self, low: Fraction, high: Fraction) -> Bool? {
  answer = @accepts(low.sign())
  crosses_zero = low.sign() < 0 and high.sign() > 0
  if @accepts(high.sign()) != answer or (crosses_zero and @accepts(0) != answer) { return none }
  answer
}

fn Comparison.accepts(self, sign: Int) -> Bool {
  match self {
    :less => sign < 0
    :at_most => sign <= 0
    :equal => sign == 0
    :unequal => sign != 0
    :at_least => sign >= 0
    :greater => sign > 0
  }
}
