// School arithmetic on fractions, in which the claims are stated. None of this is built.

pub spec data Ratio { top: Int, bottom: Int } where bottom > 0

pub spec fn whole(number: Int) -> Ratio { Ratio { top: number, bottom: 1 } }

pub spec fn Ratio.sign(self) -> Int {
  if @top < 0 { -1 } else if @top == 0 { 0 } else { 1 }
}

pub spec fn Ratio.at_most(self, other: Ratio) -> Bool { @top * other.bottom <= other.top * @bottom }

pub spec fn Ratio.equals(self, other: Ratio) -> Bool { @at_most(other) and other.at_most(self) }

pub spec fn Ratio.plus(self, other: Ratio) -> Ratio {
  Ratio { top: @top * other.bottom + other.top * @bottom, bottom: @bottom * other.bottom }
}

pub spec fn Ratio.times(self, other: Ratio) -> Ratio {
  Ratio { top: @top * other.top, bottom: @bottom * other.bottom }
}

pub spec fn Ratio.reciprocal(self) -> Ratio? {
  if @top == 0 { return none }
  if @top > 0 {
    Ratio { top: @bottom, bottom: @top }
  } else {
    Ratio { top: -@bottom, bottom: -@top }
  }
}

pub spec fn Ratio.lesser(self, other: Ratio) -> Ratio {
  if @at_most(other) { self } else { other }
}

pub spec fn Ratio.greater(self, other: Ratio) -> Ratio {
  if @at_most(other) { other } else { self }
}
