// School arithmetic on fractions, in which the claims are stated. None of this is built.

pub spec data Ratio { top: Int, bottom: Int } where bottom > 0

pub spec fn whole(number: Int) -> Ratio { Ratio { top: number, bottom: 1 } }

pub spec fn Ratio.sign(self) -> Int {
  if @top < 0 { -1 } else if @top == 0 { 0 } else { 1 }
}

pub spec fn Ratio.at_most(self, other: Ratio) -> Bool { @top * other.bottom <= other.top * @bottom }

pub spec fn Ratio.equals(self, other: Ratio) -> Bool { @at_most(other) and other.at_most(self) }

pub spec fn Ratio.plus(self, other: Ratio) -> Ratio {
  Ratio { top: @top * other.bottom + other.top * @bottom, bottom: @bottom * other.bottom }
}

pub spec fn Ratio.times(self, other: Ratio) -> Ratio {
  Ratio { top: @top * other.top, bottom: @bottom * other.bottom }
}

pub spec fn Ratio.reciprocal(self) -> Ratio? {
  if @top == 0 { return none }
  if @top > 0 {
    Ratio { top: @bottom, bottom: @top }
  } else {
    Ratio { top: -@bottom, bottom: -@top }
  }
}

pub spec fn Ratio.lesser(self, other: Ratio) -> Ratio {
  if @at_most(other) { self } else { other }
}

pub spec fn Ratio.greater(self, other: Ratio) -> Ratio {
  if @at_most(other) { other } else { self }
}

pub proof fn at_most_is_transitive(a: Ratio, b: Ratio, c: Ratio) {
  about a.at_most(b), b.at_most(c)
  claim if a.at_most(b) and b.at_most(c) { a.at_most(c) }
}

pub proof fn at_most_is_total(a: Ratio, b: Ratio) {
  about a.at_most(b)
  claim a.at_most(a) and (a.at_most(b) or b.at_most(a))
}

pub proof fn sign_keeps_order(a: Ratio, b: Ratio) {
  about a.at_most(b)
  claim if a.at_most(b) { a.sign() <= b.sign() }
}

pub proof fn plus_keeps_order(a: Ratio, b: Ratio, c: Ratio, d: Ratio) {
  require a.at_most(c), b.at_most(d)
  claim a.plus(b).at_most(c.plus(d))

  mul_monotonic(a.top * c.bottom, c.top * a.bottom, b.bottom * d.bottom)

  // The second premise is brought to the same common denominator.
  mul_monotonic(b.top * d.bottom, d.top * b.bottom, a.bottom * c.bottom)
}

// A negative factor reverses the order, and any other keeps it.
pub proof fn times_follows_sign(factor: Ratio, a: Ratio, b: Ratio) {
  require a.at_most(b)
  claim if factor.sign() >= 0 { factor.times(a).at_most(factor.times(b)) }
  claim if factor.sign() <= 0 { factor.times(b).at_most(factor.times(a)) }

  if factor.top >= 0 {
    mul_monotonic(a.top * b.bottom, b.top * a.bottom, factor.top * factor.bottom)
  } else {
    mul_monotonic(a.top * b.bottom, b.top * a.bottom, -factor.top * factor.bottom)
  }
}

pub proof fn times_commutes(a: Ratio, b: Ratio) { claim a.times(b) == b.times(a) }
