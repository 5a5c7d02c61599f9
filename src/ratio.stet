// School arithmetic on fractions, in which the claims are stated. None of this is built.

// Always in lowest terms, so `==` compares values.
pub spec data Ratio { top: Int, bottom: Int }
  where bottom > 0 and lowest_terms(top, bottom) == (top, bottom)

// Euclid's algorithm: take off the whole part, and reduce the reciprocal of what's left.
spec fn lowest_terms(top: Int, bottom: Int) -> (Int, Int) {
  opaque

  require bottom > 0
  decreases bottom
  claim result.1 > 0 and result.0 * bottom == top * result.1

  whole_part = top.floor_div(bottom)
  rest = top - whole_part * bottom
  if rest == 0 { return (whole_part, 1) }
  (rest_bottom, rest_top) = lowest_terms(bottom, rest)
  (whole_part * rest_bottom + rest_top, rest_bottom)
}

proof fn lowest_terms_are_unique(a: Int, b: Int, c: Int, d: Int) {
  require b > 0, d > 0, a * d == c * b
  decreases b
  claim lowest_terms(a, b) == lowest_terms(c, d)

  whole_part = a.floor_div(b)
  prove 0 <= c - whole_part * d < d
  prove c.floor_div(d) == whole_part
  if a != whole_part * b {
    lowest_terms_are_unique(b, a - whole_part * b, d, c - whole_part * d)
  }
}

pub spec fn of(top: Int, bottom: Int) -> Ratio {
  opaque

  require bottom > 0
  claim result.top * bottom == top * result.bottom

  (low_top, low_bottom) = lowest_terms(top, bottom)
  proof lowest_terms_are_unique(top, bottom, low_top, low_bottom)
  Ratio { top: low_top, bottom: low_bottom }
}

pub spec fn whole(number: Int) -> Ratio { Ratio { top: number, bottom: 1 } }

pub spec fn Ratio.is_whole(self) -> Bool { @bottom == 1 }

pub spec fn Ratio.sign(self) -> Int {
  if @top < 0 { -1 } else if @top == 0 { 0 } else { 1 }
}

pub spec fn Ratio.at_most(self, other: Ratio) -> Bool {
  opaque
  @top * other.bottom <= other.top * @bottom
}

pub spec fn Ratio.plus(self, other: Ratio) -> Ratio {
  opaque
  of(@top * other.bottom + other.top * @bottom, @bottom * other.bottom)
}

pub spec fn Ratio.times(self, other: Ratio) -> Ratio {
  opaque
  of(@top * other.top, @bottom * other.bottom)
}

pub spec fn Ratio.reciprocal(self) -> Ratio? {
  if @top == 0 { return none }
  if @top > 0 { of(@bottom, @top) } else { of(-@bottom, -@top) }
}

pub spec fn Ratio.lesser(self, other: Ratio) -> Ratio {
  if @at_most(other) { self } else { other }
}

pub spec fn Ratio.greater(self, other: Ratio) -> Ratio {
  if @at_most(other) { other } else { self }
}

// The school rules hold whether or not a fraction is written in lowest terms.

pub proof fn equal_fractions(a: Int, b: Int, c: Int, d: Int) {
  require b > 0, d > 0, a * d == c * b
  claim of(a, b) == of(c, d)

  lowest_terms_are_unique(a, b, c, d)
}

pub proof fn is_its_own_fraction(x: Ratio) { claim of(x.top, x.bottom) == x }

pub proof fn sign_of_fraction(a: Int, b: Int) {
  require b > 0
  claim of(a, b).sign() == a.sign()
}

pub proof fn order_of_fractions(a: Int, b: Int, c: Int, d: Int) {
  require b > 0, d > 0
  claim of(a, b).at_most(of(c, d)) == (a * d <= c * b)
}

pub proof fn sum_of_fractions(a: Int, b: Int, c: Int, d: Int) {
  require b > 0, d > 0
  claim of(a, b).plus(of(c, d)) == of(a * d + c * b, b * d)

  x = of(a, b)
  y = of(c, d)
  equal_fractions(x.top * y.bottom + y.top * x.bottom, x.bottom * y.bottom, a * d + c * b, b * d)
}

pub proof fn product_of_fractions(a: Int, b: Int, c: Int, d: Int) {
  require b > 0, d > 0
  claim of(a, b).times(of(c, d)) == of(a * c, b * d)

  x = of(a, b)
  y = of(c, d)
  equal_fractions(x.top * y.top, x.bottom * y.bottom, a * c, b * d)
}

pub proof fn reciprocal_of_fraction(a: Int, b: Int) {
  require b > 0
  claim if a > 0 { of(a, b).reciprocal() == of(b, a) }
  claim if a < 0 { of(a, b).reciprocal() == of(-b, -a) }

  x = of(a, b)
  if a > 0 { equal_fractions(x.bottom, x.top, b, a) }
  if a < 0 { equal_fractions(-x.bottom, -x.top, -b, -a) }
}

// The laws of order.

pub proof fn at_most_is_transitive(a: Ratio, b: Ratio, c: Ratio) {
  about a.at_most(b), b.at_most(c)
  claim if a.at_most(b) and b.at_most(c) { a.at_most(c) }
}

pub proof fn at_most_is_total(a: Ratio, b: Ratio) {
  about a.at_most(b)
  claim a.at_most(a) and (a.at_most(b) or b.at_most(a))
  claim if a.at_most(b) and b.at_most(a) { a == b }

  if a.at_most(b) and b.at_most(a) { lowest_terms_are_unique(a.top, a.bottom, b.top, b.bottom) }
}

pub proof fn order_of_wholes(a: Ratio, b: Ratio) {
  about a.at_most(b)
  claim if a.is_whole() and b.is_whole() { a.at_most(b) == (a.top <= b.top) }
}

pub proof fn sign_keeps_order(a: Ratio, b: Ratio) {
  about a.at_most(b)
  claim if a.at_most(b) { a.sign() <= b.sign() }
}

pub proof fn plus_keeps_order(a: Ratio, b: Ratio, c: Ratio, d: Ratio) {
  require a.at_most(c), b.at_most(d)
  claim a.plus(b).at_most(c.plus(d))

  order_of_fractions(
    a.top * b.bottom + b.top * a.bottom,
    a.bottom * b.bottom,
    c.top * d.bottom + d.top * c.bottom,
    c.bottom * d.bottom,
  )
  mul_monotonic(a.top * c.bottom, c.top * a.bottom, b.bottom * d.bottom)

  // The second premise is brought to the same common denominator.
  mul_monotonic(b.top * d.bottom, d.top * b.bottom, a.bottom * c.bottom)
}

// A negative factor reverses the order, and any other keeps it.
pub proof fn times_follows_sign(factor: Ratio, a: Ratio, b: Ratio) {
  require a.at_most(b)
  claim if factor.sign() >= 0 { factor.times(a).at_most(factor.times(b)) }
  claim if factor.sign() <= 0 { factor.times(b).at_most(factor.times(a)) }

  (top, bottom) = (factor.top, factor.bottom)
  order_of_fractions(top * b.top, bottom * b.bottom, top * a.top, bottom * a.bottom)
  if top >= 0 {
    mul_monotonic(a.top * b.bottom, b.top * a.bottom, top * bottom)
  } else {
    mul_monotonic(a.top * b.bottom, b.top * a.bottom, -top * bottom)
  }
}

pub proof fn reciprocal_reverses_order(a: Ratio, b: Ratio) {
  require a.at_most(b), a.sign() == b.sign(), a.sign() != 0
  claim a.reciprocal() is some(x) and b.reciprocal() is some(y) and y.at_most(x)

  if a.top > 0 {
    order_of_fractions(b.bottom, b.top, a.bottom, a.top)
  } else {
    order_of_fractions(-b.bottom, -b.top, -a.bottom, -a.top)
  }
}

// The laws of arithmetic.

pub proof fn plus_associates(a: Ratio, b: Ratio, c: Ratio) {
  claim a.plus(b).plus(c) == a.plus(b.plus(c))

  is_its_own_fraction(a)
  is_its_own_fraction(c)
  sum_of_fractions(a.top * b.bottom + b.top * a.bottom, a.bottom * b.bottom, c.top, c.bottom)
  sum_of_fractions(a.top, a.bottom, b.top * c.bottom + c.top * b.bottom, b.bottom * c.bottom)
}

pub proof fn times_commutes(a: Ratio, b: Ratio) { claim a.times(b) == b.times(a) }

pub proof fn times_associates(a: Ratio, b: Ratio, c: Ratio) {
  claim a.times(b).times(c) == a.times(b.times(c))

  is_its_own_fraction(a)
  product_of_fractions(a.top * b.top, a.bottom * b.bottom, c.top, c.bottom)
  product_of_fractions(a.top, a.bottom, b.top * c.top, b.bottom * c.bottom)
}

pub proof fn factors_regroup(a: Ratio, b: Ratio, c: Ratio, d: Ratio) {
  claim a.times(b).times(c.times(d)) == a.times(c).times(b.times(d))

  times_associates(b, c, d)
  times_associates(c, b, d)
}

pub proof fn times_distributes(a: Ratio, b: Ratio, factor: Ratio) {
  claim a.plus(b).times(factor) == a.times(factor).plus(b.times(factor))

  (top, bottom) = (factor.top, factor.bottom)
  sum_top = a.top * b.bottom + b.top * a.bottom
  is_its_own_fraction(factor)
  product_of_fractions(sum_top, a.bottom * b.bottom, top, bottom)
  sum_of_fractions(a.top * top, a.bottom * bottom, b.top * top, b.bottom * bottom)
  equal_fractions(
    sum_top * top,
    a.bottom * b.bottom * bottom,
    a.top * top * (b.bottom * bottom) + b.top * top * (a.bottom * bottom),
    a.bottom * bottom * (b.bottom * bottom),
  )
}

pub proof fn zero_and_one(x: Ratio) {
  claim x.plus(whole(0)) == x and whole(0).plus(x) == x
  claim x.times(whole(1)) == x and whole(1).times(x) == x
  claim x.times(whole(0)) == whole(0) and whole(0).times(x) == whole(0)
  claim if x.sign() == 0 { x == whole(0) }
}

pub proof fn plus_zero(a: Ratio, b: Ratio) {
  about a.plus(b)
  claim if a == whole(0) { a.plus(b) == b }
  claim if b == whole(0) { a.plus(b) == a }

  zero_and_one(b)
}

pub proof fn times_one(a: Ratio, b: Ratio) {
  about a.times(b)
  claim if a == whole(1) { a.times(b) == b }
  claim if b == whole(1) { a.times(b) == a }
}

pub proof fn sign_of_sum(a: Ratio, b: Ratio) {
  about a.plus(b)
  claim if a.sign() >= 0 and b.sign() >= 0 { a.plus(b).sign() >= 0 }
  claim if a.sign() <= 0 and b.sign() <= 0 { a.plus(b).sign() <= 0 }
}

pub proof fn sign_of_product(a: Ratio, b: Ratio) {
  about a.times(b)
  claim a.times(b).sign() == match a.sign() {
    0 => 0
    1 => b.sign()
    else => -b.sign()
  }
}

pub proof fn sign_of_difference(a: Ratio, b: Ratio) {
  spec difference = a.plus(b.times(whole(-1)))
  claim (difference.sign() <= 0) == a.at_most(b) and (difference.sign() >= 0) == b.at_most(a)

  is_its_own_fraction(a)
  sum_of_fractions(a.top, a.bottom, -b.top, b.bottom)
  sign_of_fraction(a.top * b.bottom - b.top * a.bottom, a.bottom * b.bottom)
}

pub proof fn reciprocal_cancels(x: Ratio) {
  claim if x.reciprocal() is some(y) { x.times(y) == whole(1) and y.sign() == x.sign() }

  if x.reciprocal() is some(y) { equal_fractions(x.top * y.top, x.bottom * y.bottom, 1, 1) }
}

pub proof fn whole_arithmetic(a: Ratio, b: Ratio) {
  require a.is_whole(), b.is_whole()
  claim a.plus(b) == whole(a.top + b.top) and a.times(b) == whole(a.top * b.top)
}

// A whole number that isn't zero is at least 1 from it, and that limits a reciprocal.
pub proof fn reciprocal_is_limited(x: Ratio, scale: Ratio) {
  require scale.sign() > 0, x.times(scale).is_whole()
  claim if x.reciprocal() is some(y) { whole(-1).times(scale).at_most(y) and y.at_most(scale) }

  steps = x.times(scale).top
  if x.top != 0 {
    (top, bottom) = (x.bottom * x.sign(), x.top.abs())
    mul_monotonic(1, steps.abs(), x.bottom * scale.bottom)
    prove x.bottom * scale.bottom <= bottom * scale.top
    order_of_fractions(-scale.top, scale.bottom, top, bottom)
  }
}

// If a / b is top / bottom, then a * bottom is a whole multiple of both a and b.
pub proof fn common_multiple(x: Ratio, a: Ratio, b: Ratio, top: Int, bottom: Int) {
  require bottom > 0, b.reciprocal() is some(inverse) and a.times(inverse) == of(top, bottom)
  require x.times(a).is_whole() or x.times(b).is_whole()
  claim x.times(a.times(whole(bottom))).is_whole()

  if x.times(a).is_whole() {
    whole_arithmetic(x.times(a), whole(bottom))
  } else if b.reciprocal() is some(inverse) {
    prove b.times(of(top, bottom)) == a by {
      times_associates(b, inverse, a)
      reciprocal_cancels(b)
    }

    prove of(top, bottom).times(whole(bottom)) == whole(top) by {
      product_of_fractions(top, bottom, bottom, 1)
      equal_fractions(top * bottom, bottom, top, 1)
    }

    times_associates(b, of(top, bottom), whole(bottom))
    times_associates(x, b, whole(top))
    whole_arithmetic(x.times(b), whole(top))
  }
}

// The laws of height, which is how large a fraction's numerator and denominator are.

pub spec fn Ratio.is_no_higher(self, top: Int, bottom: Int) -> Bool {
  @top.abs() <= top and @bottom <= bottom
}

proof fn lowest_terms_are_no_higher(top: Int, bottom: Int) {
  require bottom > 0
  decreases bottom
  claim lowest_terms(top, bottom).0.abs() <= top.abs() and lowest_terms(top, bottom).1 <= bottom

  rest = top - top.floor_div(bottom) * bottom
  if rest != 0 { lowest_terms_are_no_higher(bottom, rest) }
}

pub proof fn reducing_lowers(top: Int, bottom: Int) {
  require bottom > 0
  claim of(top, bottom).is_no_higher(top.abs(), bottom)

  lowest_terms_are_no_higher(top, bottom)
}

pub proof fn reciprocal_swaps_height(x: Ratio) {
  claim if x.reciprocal() is some(y) { y.is_no_higher(x.bottom, x.top.abs()) }

  if x.top > 0 { reducing_lowers(x.bottom, x.top) }

  // The same holds below zero.
  if x.top < 0 { reducing_lowers(-x.bottom, -x.top) }
}

proof fn product_is_limited(a: Int, a_limit: Int, b: Int, b_limit: Int) {
  require a.abs() <= a_limit, b.abs() <= b_limit
  claim (a * b).abs() <= a_limit * b_limit
}

pub proof fn height_of_results(x: Ratio, a: Int, b: Int, y: Ratio, c: Int, d: Int) {
  require x.is_no_higher(a, b), y.is_no_higher(c, d)
  claim x.plus(y).is_no_higher(a * d + c * b, b * d)
  claim x.times(y).is_no_higher(a * c, b * d)

  reducing_lowers(x.top * y.bottom + y.top * x.bottom, x.bottom * y.bottom)
  reducing_lowers(x.top * y.top, x.bottom * y.bottom)
  product_is_limited(x.top, a, y.bottom, d)
  product_is_limited(y.top, c, x.bottom, b)
  product_is_limited(x.top, a, y.top, c)
  product_is_limited(x.bottom, b, y.bottom, d)
}

pub proof fn numerator_is_a_limit(x: Ratio, limit: Int) {
  require x.top.abs() <= limit
  claim whole(-1).times(whole(limit)).at_most(x) and x.at_most(whole(limit))
}
