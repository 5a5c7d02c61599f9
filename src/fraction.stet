// Exact fractions of any size, so that rounding or overflow never decides a trigger.
import big { Integer }
import ./ratio { Ratio }

// Always in lowest terms, and small if it can be, so `==` compares values.
pub type Fraction { form: Form }
  claim @form.bottom() > 0

// Nearly all are small. Those need no memory of their own, and their products fit in an Int.
type Form = small(i32, i32) | large(Frozen<Large>)
type Large { numerator: Integer, denominator: Integer }

pub spec fn Fraction.exact(self) -> Ratio {
  opaque
  ratio.of(@top(), @bottom())
}

spec fn Fraction.top(self) -> Int { @form.top() }
spec fn Fraction.bottom(self) -> Int { @form.bottom() }

spec fn Form.top(self) -> Int {
  match self {
    :small(top, _) => top
    :large(number) => number.numerator.value()
  }
}

spec fn Form.bottom(self) -> Int {
  match self {
    :small(_, bottom) => bottom
    :large(number) => number.denominator.value()
  }
}

// This and the next take a fraction that's already in lowest terms.
fn of_ints(top: Int, bottom: Int) -> Fraction {
  proved require bottom > 0
  claim result.top() == top and result.bottom() == bottom

  if i32.of(top) is some(small_top) and i32.of(bottom) is some(small_bottom) {
    return Fraction { form: :small(small_top, small_bottom) }
  }

  large = Large { numerator: Integer.from_int(top), denominator: Integer.from_int(bottom) }
  Fraction { form: :large(Frozen.of(large)) }
}

fn of_integers(take numerator: Integer, take denominator: Integer) -> Fraction {
  proved require denominator.value() > 0
  claim result.top() == numerator.value() and result.bottom() == denominator.value()

  if numerator.to_int() is some(top) and denominator.to_int() is some(bottom) {
    return of_ints(top, bottom)
  }

  Fraction { form: :large(Frozen.of(Large { numerator, denominator })) }
}

pub fn Fraction.whole(number: Int) -> Fraction {
  claim result.exact() == ratio.whole(number)

  of_ints(number, 1)
}

pub fn Fraction.of_integer(number: Integer) -> Fraction {
  claim result.exact() == ratio.whole(number.value())

  of_integers(copy number, Integer.from_int(1))
}

// The numerator and the denominator.
pub fn Fraction.parts(self) -> (Integer, Integer) {
  claim result.1.value() > 0 and @exact() == ratio.of(result.0.value(), result.1.value())

  match @form {
    :small(top, bottom) => (Integer.from_int(top), Integer.from_int(bottom))
    :large(number) => (copy number.numerator, copy number.denominator)
  }
}

// Reads digits with an optional fractional part, such as "12" or "0.25".
pub fn Fraction.read(text: Str) -> Fraction? {
  (whole, after_point) = text.cut('.')
  if whole.is_empty() or after_point == "" { return none }
  decimals = after_point else ""
  digits = whole + decimals
  numerator = try big.Nat.parse_decimal(digits, max_digits: digits.size)
  scale = Integer.from_int(10).pow(decimals.size)
  if scale.sign() <= 0 { panic("a power of ten is positive") }
  reduced(numerator.to_integer(), scale)
}

fn reduced(take numerator: Integer, take denominator: Integer) -> Fraction {
  proved require denominator.value() > 0
  claim result.exact() == ratio.of(numerator.value(), denominator.value()) by {
    ratio.equal_fractions(result.top(), result.bottom(), numerator.value(), denominator.value())
  }

  if denominator.to_int() == 1 { return of_integers(numerator, denominator) }
  common = numerator.magnitude.gcd(denominator.magnitude).to_integer()
  of_integers(exact_quotient(numerator, common), exact_quotient(denominator, common))
}

fn reduced_ints(top: Int, bottom: Int) -> Fraction {
  proved require bottom > 0
  claim result.exact() == ratio.of(top, bottom) by {
    ratio.equal_fractions(result.top(), result.bottom(), top, bottom)
  }

  if bottom == 1 { return of_ints(top, 1) }
  common = top.gcd(bottom)
  of_ints(top / common, bottom / common)
}

// The library doesn't prove its gcd, so this checks that it really divides.
fn exact_quotient(number: Integer, divisor: Integer) -> Integer {
  claim divisor.value() > 0 and result.value() * divisor.value() == number.value()

  division = number.div_rem_floor(divisor) else panic("a gcd isn't zero")
  if divisor.sign() < 0 or not division.remainder.is_zero() { panic("a gcd divides its numbers") }
  division.quotient
}

// Returns -1, 0 or 1.
pub fn Fraction.sign(self) -> Int {
  claim result == @exact().sign() by { ratio.sign_of_fraction(@top(), @bottom()) }

  match @form {
    :small(top, _) => Int(top).sign()
    :large(number) => number.numerator.sign()
  }
}

pub fn Fraction.at_most(self, other: Fraction) -> Bool {
  claim result == @exact().at_most(other.exact()) by {
    ratio.order_of_fractions(@top(), @bottom(), other.top(), other.bottom())
  }

  if @form is :small(a, b) and other.form is :small(c, d) { return Int(a) * d <= Int(c) * b }
  ((a, b), (c, d)) = (@parts(), other.parts())
  a.mul(d).compare(c.mul(b)) <= 0
}

pub fn Fraction.plus(self, other: Fraction) -> Fraction {
  claim result.exact() == @exact().plus(other.exact()) by {
    ratio.sum_of_fractions(@top(), @bottom(), other.top(), other.bottom())
  }

  if @form is :small(a, b) and other.form is :small(c, d) {
    return reduced_ints(Int(a) * d + Int(c) * b, Int(b) * d)
  }

  ((a, b), (c, d)) = (@parts(), other.parts())
  reduced(a.mul(d).add(c.mul(b)), b.mul(d))
}

pub fn Fraction.times(self, other: Fraction) -> Fraction {
  claim result.exact() == @exact().times(other.exact()) by {
    ratio.product_of_fractions(@top(), @bottom(), other.top(), other.bottom())
  }

  if @form is :small(a, b) and other.form is :small(c, d) {
    return reduced_ints(Int(a) * c, Int(b) * d)
  }

  ((a, b), (c, d)) = (@parts(), other.parts())
  reduced(a.mul(c), b.mul(d))
}

// Returns none for zero.
pub fn Fraction.reciprocal(self) -> Fraction? {
  claim (result is none) == (@exact().reciprocal() is none)
  claim if result is some(inverse) { @exact().reciprocal() == inverse.exact() }

  proof ratio.reciprocal_of_fraction(@top(), @bottom())
  sign = @sign()
  if sign == 0 { return none }
  match @form {
    :small(top, bottom) => of_ints(sign * bottom, sign * top)
    :large(number) => of_integers(number.denominator.mul_int(sign), number.numerator.abs())
  }
}

pub fn Fraction.lesser(self, other: Fraction) -> Fraction {
  claim result.exact() == @exact().lesser(other.exact())

  if @at_most(other) { self } else { other }
}

pub fn Fraction.greater(self, other: Fraction) -> Fraction {
  claim result.exact() == @exact().greater(other.exact())

  if @at_most(other) { other } else { self }
}

pub fn Fraction.negative(self) -> Fraction {
  claim result.exact() == ratio.whole(-1).times(@exact())

  Fraction.whole(-1).times(self)
}

// The least positive fraction that's a whole multiple of both.
pub fn Fraction.common_multiple(self, other: Fraction) -> Fraction {
  proved require @exact().sign() > 0 and other.exact().sign() > 0
  claim result.exact().sign() > 0
  claim every x: Ratio {
    if x.times(@exact()).is_whole() or x.times(other.exact()).is_whole() {
      x.times(result.exact()).is_whole()
    }
  }

  if self == other { return self }
  inverse = other.reciprocal() else panic("it's positive")
  quotient = @times(inverse)
  spec (top, bottom) = (quotient.top(), quotient.bottom())
  count = of_integers(quotient.parts().1, Integer.from_int(1))
  proof ratio.is_its_own_fraction(ratio.whole(count.top()))
  prove every x: Ratio {
    if x.times(@exact()).is_whole() or x.times(other.exact()).is_whole() {
      x.times(@exact().times(count.exact())).is_whole()
    }
  } by {
    ratio.common_multiple(x, @exact(), other.exact(), top, bottom)
  }

  @times(count)
}
