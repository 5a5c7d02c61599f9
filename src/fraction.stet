// Exact fractions of any size, so that rounding or overflow never decides a trigger.
import big { Integer }
import ./ratio { Ratio }

// Always in lowest terms, so `==` compares values.
pub type Fraction { numerator: Integer, denominator: Integer }
  claim @denominator.value() > 0

pub spec fn Fraction.exact(self) -> Ratio {
  opaque
  ratio.of(@top(), @bottom())
}

spec fn Fraction.top(self) -> Int { @numerator.value() }
spec fn Fraction.bottom(self) -> Int { @denominator.value() }

pub fn Fraction.whole(number: Int) -> Fraction {
  claim result.exact() == ratio.whole(number) by { ratio.is_its_own_fraction(ratio.whole(number)) }

  Fraction { numerator: Integer.from_int(number), denominator: Integer.from_int(1) }
}

pub fn Fraction.of_integer(number: Integer) -> Fraction {
  spec value = ratio.whole(number.value())
  claim result.exact() == value by { ratio.is_its_own_fraction(value) }

  Fraction { numerator: number, denominator: Integer.from_int(1) }
}

// The numerator and the denominator.
pub fn Fraction.parts(self) -> (Integer, Integer) {
  claim result.1.value() > 0 and @exact() == ratio.of(result.0.value(), result.1.value())

  (@numerator, @denominator)
}

// Reads digits with an optional fractional part, such as "12" or "0.25".
pub fn Fraction.read(text: Str) -> Fraction? {
  (whole, after_point) = text.cut('.')
  if whole.is_empty() or after_point == "" { return none }
  decimals = after_point else ""
  digits = whole + decimals
  numerator = try big.Nat.parse_decimal(digits, max_digits: digits.size)
  scale = Integer.from_int(10).pow(decimals.size)
  if scale.sign() <= 0 { panic("a power of ten is positive") }
  reduced(numerator.to_integer(), scale)
}

fn reduced(take numerator: Integer, take denominator: Integer) -> Fraction {
  proved require denominator.value() > 0
  claim result.exact() == ratio.of(numerator.value(), denominator.value()) by {
    ratio.equal_fractions(
      result.numerator.value(),
      result.denominator.value(),
      numerator.value(),
      denominator.value(),
    )
  }

  if denominator.to_int() == 1 { return Fraction { numerator, denominator } }
  common = numerator.magnitude.gcd(denominator.magnitude).to_integer()
  Fraction {
    numerator: exact_quotient(numerator, common),
    denominator: exact_quotient(denominator, common),
  }
}

// The library doesn't prove its gcd, so this checks that it really divides.
fn exact_quotient(number: Integer, divisor: Integer) -> Integer {
  claim divisor.value() > 0 and result.value() * divisor.value() == number.value()

  division = number.div_rem_floor(divisor) else panic("a gcd isn't zero")
  if divisor.sign() < 0 or not division.remainder.is_zero() { panic("a gcd divides its numbers") }
  division.quotient
}

// Returns -1, 0 or 1.
pub fn Fraction.sign(self) -> Int {
  claim result == @exact().sign() by { ratio.sign_of_fraction(@top(), @bottom()) }

  @numerator.sign()
}

pub fn Fraction.at_most(self, other: Fraction) -> Bool {
  claim result == @exact().at_most(other.exact()) by {
    ratio.order_of_fractions(@top(), @bottom(), other.top(), other.bottom())
  }

  @numerator.mul(other.denominator).compare(other.numerator.mul(@denominator)) <= 0
}

pub fn Fraction.plus(self, other: Fraction) -> Fraction {
  claim result.exact() == @exact().plus(other.exact()) by {
    ratio.sum_of_fractions(@top(), @bottom(), other.top(), other.bottom())
  }

  numerator = @numerator.mul(other.denominator).add(other.numerator.mul(@denominator))
  reduced(numerator, @denominator.mul(other.denominator))
}

pub fn Fraction.times(self, other: Fraction) -> Fraction {
  claim result.exact() == @exact().times(other.exact()) by {
    ratio.product_of_fractions(@top(), @bottom(), other.top(), other.bottom())
  }

  reduced(@numerator.mul(other.numerator), @denominator.mul(other.denominator))
}

// Returns none for zero.
pub fn Fraction.reciprocal(self) -> Fraction? {
  claim (result is none) == (@exact().reciprocal() is none)
  claim if result is some(inverse) { @exact().reciprocal() == inverse.exact() }

  proof ratio.reciprocal_of_fraction(@top(), @bottom())
  match @sign() {
    0 => none
    1 => Fraction { numerator: @denominator, denominator: @numerator }
    else => Fraction { numerator: @denominator.neg(), denominator: @numerator.neg() }
  }
}

pub fn Fraction.lesser(self, other: Fraction) -> Fraction {
  claim result.exact() == @exact().lesser(other.exact())

  if @at_most(other) { self } else { other }
}

pub fn Fraction.greater(self, other: Fraction) -> Fraction {
  claim result.exact() == @exact().greater(other.exact())

  if @at_most(other) { other } else { self }
}

pub fn Fraction.negative(self) -> Fraction {
  claim result.exact() == ratio.whole(-1).times(@exact())

  Fraction.whole(-1).times(self)
}

// The least positive fraction that's a whole multiple of both.
pub fn Fraction.common_multiple(self, other: Fraction) -> Fraction {
  proved require @exact().sign() > 0 and other.exact().sign() > 0
  claim result.exact().sign() > 0
  claim every x: Ratio {
    if x.times(@exact()).is_whole() or x.times(other.exact()).is_whole() {
      x.times(result.exact()).is_whole()
    }
  }

  if self == other { return self }
  inverse = other.reciprocal() else panic("it's positive")
  quotient = @times(inverse)
  spec (top, bottom) = (quotient.top(), quotient.bottom())
  count = Fraction { numerator: quotient.denominator, denominator: Integer.from_int(1) }
  proof ratio.is_its_own_fraction(ratio.whole(count.top()))
  prove every x: Ratio {
    if x.times(@exact()).is_whole() or x.times(other.exact()).is_whole() {
      x.times(@exact().times(count.exact())).is_whole()
    }
  } by {
    ratio.common_multiple(x, @exact(), other.exact(), top, bottom)
  }

  @times(count)
}
