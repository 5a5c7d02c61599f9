// Interval arithmetic. Each operation's result holds every value that the operation could give.
import ./fraction { Fraction }
import ./ratio { Ratio }

// What's known about a number. A number has no value if, for example, it divides by zero.
pub type Range =
  | between(low: Fraction, high: Fraction)
  | between_or_none(low: Fraction, high: Fraction)  // It may have no value, but any is in range.
  | no_value
  | anything  // It may have any value, or none.

pub spec fn Range.holds(self, value: Ratio?) -> Bool {
  match self {
    :between(low, high) => value is some(x) and low.exact().at_most(x) and x.at_most(high.exact())
    :between_or_none(low, high) => if value is some(x) { lies(x, low, high) } else { true }
    :no_value => value is none
    :anything => true
  }
}

// Whether these are the range's very ends.
pub spec fn Range.runs(self, least: Ratio?, greatest: Ratio?) -> Bool {
  self is :between(low, high)
    and least == low.exact()
    and greatest == high.exact()
    and low.exact().at_most(high.exact())
}

pub type Operator = plus | times | lesser | greater

pub spec fn Operator.apply(self, left: Ratio?, right: Ratio?) -> Ratio? {
  x = try left
  y = try right
  match self {
    :plus => x.plus(y)
    :times => x.times(y)
    :lesser => x.lesser(y)
    :greater => x.greater(y)
  }
}

pub fn Operator.calculate(self, left: Fraction, right: Fraction) -> Fraction {
  claim @apply(left.exact(), right.exact()) == result.exact()

  match self {
    :plus => left.plus(right)
    :times => left.times(right)
    :lesser => left.lesser(right)
    :greater => left.greater(right)
  }
}

pub spec fn reciprocal_of(value: Ratio?) -> Ratio? { (try value).reciprocal() }

pub spec fn is_nonnegative(value: Ratio?) -> Bool { value is some(x) and x.sign() >= 0 }

// Whether both are positive, or both are negative.
pub spec fn keeps_sign(a: Ratio?, b: Ratio?) -> Bool {
  a is some(x) and b is some(y) and x.sign() != 0 and x.sign() == y.sign()
}

pub fn Range.exactly(value: Fraction) -> Range { :between(value, value) }

// Whether nothing is left to learn about the number.
pub fn Range.is_known(self) -> Bool {
  match self {
    :between(low, high) => low == high
    :no_value => true
    :between_or_none(_, _) | :anything => false
  }
}

// Whether the number is zero if it has a value.
pub fn Range.is_only_zero(self) -> Bool {
  @ends() is some((low, high)) and low.sign() == 0 and high.sign() == 0
}

// The least and the greatest that the number can be, if it has a value.
pub fn Range.ends(self) -> (read Fraction, read Fraction)? {
  match self {
    :between(low, high) | :between_or_none(low, high) => (low, high)
    :no_value | :anything => none
  }
}

// The narrowest range that holds both.
pub fn Range.union(self, other: Range) -> Range {
  claim every x: Ratio? {
    if @holds(x) or other.holds(x) { result.holds(x) }
  }

  if self is :anything or other is :anything { return :anything }
  (low, high) = @ends() else return other.or_no_value()
  (other_low, other_high) = other.ends() else return @or_no_value()
  if self is :between(_, _) and other is :between(_, _) {
    :between(low.lesser(other_low), high.greater(other_high))
  } else {
    :between_or_none(low.lesser(other_low), high.greater(other_high))
  }
}

fn Range.or_no_value(self) -> Range {
  if self is :between(low, high) { :between_or_none(copy low, copy high) } else { self }
}

pub fn Range.combine(self, operator: Operator, other: Range) -> Range {
  claim every x: Ratio? {
    every y: Ratio? {
      if @holds(x) and other.holds(y) { result.holds(operator.apply(x, y)) }
    }
  }

  claim is_tight(result, operator, self, other)

  if self is :no_value or other is :no_value { return :no_value }
  (low, high) = @ends() else return :anything
  (other_low, other_high) = other.ends() else return :anything
  (result_low, result_high) = bounds(operator, low, high, other_low, other_high)
  if self is :between(_, _) and other is :between(_, _) {
    :between(result_low, result_high)
  } else {
    :between_or_none(result_low, result_high)
  }
}

// Whether a result is no wider than it has to be.
pub spec fn is_tight(combined: Range, operator: Operator, left: Range, right: Range) -> Bool {
  :between(a, b) = left else return true
  :between(c, d) = right else return true
  combined is :between(low, high)
    and are_reached(low.exact(), high.exact(), operator, a.exact(), b.exact(), c.exact(), d.exact())
}

// The ends of a result, if one operand runs from a to b and the other from c to d. For a product,
// this only covers a known factor, and operands that can't be negative.
spec fn are_reached(
  low: Ratio,
  high: Ratio,
  operator: Operator,
  a: Ratio,
  b: Ratio,
  c: Ratio,
  d: Ratio,
) -> Bool {
  opaque
  if not a.at_most(b) or not c.at_most(d) { return true }
  is_rising = operator is not :times or (a.sign() >= 0 and (a == b or c.sign() >= 0))
  is_falling = operator is :times and a == b and a.sign() <= 0
  (if is_rising {
    low.at_most(high) and operator.apply(a, c) == low and operator.apply(b, d) == high
  })
    and (if is_falling {
      low.at_most(high) and a.times(d) == low and a.times(c) == high
    })
}

proof fn ends_keep_order(a: Ratio, b: Ratio, c: Ratio, d: Ratio) {
  claim if a.at_most(b) and c.at_most(d) {
    a.plus(c).at_most(b.plus(d))
      and (if a.sign() >= 0 { a.times(c).at_most(a.times(d)) })
      and (if a.sign() <= 0 { a.times(d).at_most(a.times(c)) })
      and (if c.sign() >= 0 {
        a.times(c).at_most(b.times(c)) and a.times(d).at_most(b.times(d))
      })
  }

  if a.at_most(b) and c.at_most(d) {
    ratio.plus_keeps_order(a, c, b, d)
    ratio.times_follows_sign(a, c, d)
    ratio.times_follows_sign(c, a, b)
    ratio.times_follows_sign(d, a, b)
    ratio.times_commutes(a, d)
  }
}

pub fn Range.reciprocal(self) -> Range {
  claim every x: Ratio? {
    if @holds(x) { result.holds(reciprocal_of(x)) }
  } by {
    if @ends() is some((low, high))
        and x is some(value)
        and low.exact().sign() == high.exact().sign()
        and value.sign() != 0 {
      ratio.reciprocal_reverses_order(low.exact(), value)

      // The same holds at the upper end.
      ratio.reciprocal_reverses_order(value, high.exact())
    }
  }

  claim if self is :between(low, high)
      and low.exact().at_most(high.exact())
      and keeps_sign(low.exact(), high.exact()) {
    result.runs(high.exact().reciprocal(), low.exact().reciprocal())
  }

  (low, high) = @ends() else return self
  if low.sign() != high.sign() { return :anything }
  from = high.reciprocal() else return :no_value
  to = low.reciprocal() else return :no_value
  if self is :between(_, _) { :between(from, to) } else { :between_or_none(from, to) }
}

// The reciprocal of a number that may be zero, given how far from zero that reciprocal can be.
pub fn Range.reciprocal_within(self, limit: Fraction) -> Range {
  claim every x: Ratio? {
    if @holds(x) and is_within(reciprocal_of(x), limit) { result.holds(reciprocal_of(x)) }
  } by {
    if x is some(value) and @ends() is some((low, high)) {
      if value.sign() > 0 { ratio.reciprocal_reverses_order(value, high.exact()) }

      // The same holds below zero.
      if value.sign() < 0 { ratio.reciprocal_reverses_order(low.exact(), value) }
    }
  }

  (low, high) = @ends() else return self
  from = if low.sign() >= 0 and high.reciprocal() is some(least) { least } else { limit.negative() }
  to = if high.sign() <= 0 and low.reciprocal() is some(greatest) { greatest } else { limit }
  :between_or_none(from, to)
}

pub spec fn is_within(value: Ratio?, limit: Fraction) -> Bool {
  if value is some(x) {
    ratio.whole(-1).times(limit.exact()).at_most(x) and x.at_most(limit.exact())
  }
}

pub spec fn is_whole_at(value: Ratio?, scale: Fraction) -> Bool {
  if value is some(x) { x.times(scale.exact()).is_whole() }
}

// A scale at which the result is whole, given one for each operand.
pub fn Operator.scale(self, left: Fraction, right: Fraction) -> Fraction {
  proved require left.exact().sign() > 0 and right.exact().sign() > 0
  claim result.exact().sign() > 0
  claim every x: Ratio? {
    every y: Ratio? {
      if is_whole_at(x, left) and is_whole_at(y, right) { is_whole_at(@apply(x, y), result) }
    }
  } by {
    if x is some(a) and y is some(b) {
      if self is :times {
        ratio.factors_regroup(a, b, left.exact(), right.exact())
        ratio.whole_arithmetic(a.times(left.exact()), b.times(right.exact()))
      } else {
        ratio.times_distributes(a, b, result.exact())
        ratio.whole_arithmetic(a.times(result.exact()), b.times(result.exact()))
      }
    }
  }

  if self is :times { left.times(right) } else { left.common_multiple(right) }
}

spec fn lies(x: Ratio, low: Fraction, high: Fraction) -> Bool {
  low.exact().at_most(x) and x.at_most(high.exact())
}

fn bounds(
  operator: Operator,
  a: Fraction,
  b: Fraction,
  c: Fraction,
  d: Fraction,
) -> (Fraction, Fraction) {
  claim every x: Ratio {
    every y: Ratio {
      if lies(x, a, b) and lies(y, c, d) {
        operator.apply(x, y) is some(z) and lies(z, result.0, result.1)
      }
    }
  }

  claim are_reached(
    result.0.exact(),
    result.1.exact(),
    operator,
    a.exact(),
    b.exact(),
    c.exact(),
    d.exact(),
  )

  match operator {
    :plus => sum_bounds(a, b, c, d)
    :times => product_bounds(a, b, c, d)
    :lesser => (a.lesser(c), b.lesser(d))
    :greater => (a.greater(c), b.greater(d))
  }
}

fn sum_bounds(a: Fraction, b: Fraction, c: Fraction, d: Fraction) -> (Fraction, Fraction) {
  claim every x: Ratio {
    every y: Ratio {
      if lies(x, a, b) and lies(y, c, d) { lies(x.plus(y), result.0, result.1) }
    }
  } by {
    ratio.plus_keeps_order(a.exact(), c.exact(), x, y)

    // The same holds at the upper end.
    ratio.plus_keeps_order(x, y, b.exact(), d.exact())
  }

  claim are_reached(
    result.0.exact(),
    result.1.exact(),
    :plus,
    a.exact(),
    b.exact(),
    c.exact(),
    d.exact(),
  )

  (a.plus(c), b.plus(d))
}

fn scaled_bounds(factor: Fraction, low: Fraction, high: Fraction) -> (Fraction, Fraction) {
  claim every x: Ratio {
    if lies(x, low, high) { lies(factor.exact().times(x), result.0, result.1) }
  } by {
    ratio.times_follows_sign(factor.exact(), low.exact(), x)
    ratio.times_follows_sign(factor.exact(), x, high.exact())
  }

  if factor.sign() >= 0 {
    (factor.times(low), factor.times(high))
  } else {
    (factor.times(high), factor.times(low))
  }
}

proof fn product_is_between(low: Ratio, x: Ratio, high: Ratio, y: Ratio) {
  require low.at_most(x), x.at_most(high)
  claim low.times(y).lesser(high.times(y)).at_most(x.times(y))
  claim x.times(y).at_most(low.times(y).greater(high.times(y)))

  ratio.times_follows_sign(y, low, x)
  ratio.times_follows_sign(y, x, high)

  // Those have y first.
  ratio.times_commutes(y, low)
  ratio.times_commutes(y, x)
  ratio.times_commutes(y, high)
}

// A product is at its least and its greatest where both factors are at an end of their ranges.
fn product_bounds(a: Fraction, b: Fraction, c: Fraction, d: Fraction) -> (Fraction, Fraction) {
  claim every x: Ratio {
    every y: Ratio {
      if lies(x, a, b) and lies(y, c, d) { lies(x.times(y), result.0, result.1) }
    }
  } by {
    product_is_between(a.exact(), x, b.exact(), y)
  }

  claim are_reached(
    result.0.exact(),
    result.1.exact(),
    :times,
    a.exact(),
    b.exact(),
    c.exact(),
    d.exact(),
  ) by {
    ends_keep_order(a.exact(), b.exact(), c.exact(), d.exact())
  }

  (low_by_a, high_by_a) = scaled_bounds(a, c, d)
  (low_by_b, high_by_b) = scaled_bounds(b, c, d)
  (low_by_a.lesser(low_by_b), high_by_a.greater(high_by_b))
}
