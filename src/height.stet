// Limits on a fraction's numerator and denominator. A divisor with a limited denominator is either
// zero or some way from it, so dividing by it can't give a number of any size at all.
import big { Integer }
import ./fraction { Fraction }
import ./range { Operator, is_within, reciprocal_of }
import ./ratio { Ratio }

pub type Height { top: Integer, bottom: Integer }

pub spec fn Height.covers(self, value: Ratio?) -> Bool {
  if value is some(x) { x.is_no_higher(@top.value(), @bottom.value()) }
}

pub fn Height.of(number: Fraction) -> Height {
  claim result.covers(number.exact())

  (top, bottom) = number.parts()
  proof ratio.reducing_lowers(top.value(), bottom.value())
  Height { top: top.abs(), bottom }
}

// For any whole number from 0 to `most`.
pub fn Height.up_to(most: Int) -> Height {
  claim every count: Int {
    if 0 <= count <= most { result.covers(ratio.whole(count)) }
  }

  Height { top: Integer.from_int(most), bottom: Integer.from_int(1) }
}

pub fn Height.reciprocal(self) -> Height {
  claim every x: Ratio? {
    if @covers(x) { result.covers(reciprocal_of(x)) }
  } by {
    if x is some(value) { ratio.reciprocal_swaps_height(value) }
  }

  Height { top: @bottom, bottom: @top }
}

pub fn Height.combine(self, operator: Operator, other: Height) -> Height {
  claim every x: Ratio? {
    every y: Ratio? {
      if @covers(x) and other.covers(y) { result.covers(operator.apply(x, y)) }
    }
  } by {
    if x is some(a) and y is some(b) {
      ratio.height_of_results(
        a,
        @top.value(),
        @bottom.value(),
        b,
        other.top.value(),
        other.bottom.value(),
      )
    }
  }

  match operator {
    :plus => Height {
      top: @top.mul(other.bottom).add(other.top.mul(@bottom)),
      bottom: @bottom.mul(other.bottom),
    }
    :times => Height { top: @top.mul(other.top), bottom: @bottom.mul(other.bottom) }
    :lesser | :greater => @union(other)
  }
}

pub fn Height.union(self, other: Height) -> Height {
  claim every x: Ratio? {
    if @covers(x) or other.covers(x) { result.covers(x) }
  }

  Height { top: larger(@top, other.top), bottom: larger(@bottom, other.bottom) }
}

fn larger(a: Integer, b: Integer) -> Integer {
  if a.compare(b) >= 0 { a } else { b }
}

// The farthest from zero that the number can be.
pub fn Height.limit(self) -> Fraction {
  claim every x: Ratio? {
    if @covers(x) { is_within(x, result) }
  } by {
    if x is some(value) { ratio.numerator_is_a_limit(value, @top.value()) }
  }

  Fraction.of_integer(@top)
}
