fn number(text: Str) -> Fraction { Fraction.read(text) else panic("the test's number is valid") }

test "decimals are exact" {
  expect number("0.1").plus(number("0.2")) == number("0.3")
  expect number("2.50").times(number("004")) == Fraction.whole(10)
  expect number("3").reciprocal()?.times(number("3")) == Fraction.whole(1)
}

test "only digits and one point are a number" {
  expect Fraction.read(each("", ".", "1.", ".5", "1.2.3", "-1", "+1", "1e3", "1_000")) is none
}

test "nothing overflows" {
  largest = Fraction.whole(Int.max_value())
  expect largest.times(largest) == number("85070591730234615847396907784232501249")
}

test "zero has no reciprocal" { expect Fraction.whole(0).reciprocal() is none }

test "whole numbers act like Ints" (a: i16, b: i16) {
  expect Fraction.whole(a).plus(Fraction.whole(b)) == Fraction.whole(Int(a) + b)
  expect Fraction.whole(a).times(Fraction.whole(b)) == Fraction.whole(Int(a) * b)
  expect Fraction.whole(a).lesser(Fraction.whole(b)) == Fraction.whole(min(a, b))
  expect Fraction.whole(a).greater(Fraction.whole(b)) == Fraction.whole(max(a, b))
}

// Numbers on both sides of the limits of an i32 and an Int.
const edges: List<Text> = [
  "1", "6", "2147483647", "2147483648", "4294967296", "9223372036854775807", "9223372036854775808",
]

test "a value has one form, however it's reached" {
  fractions = edges.flat_map(top => edges.filter_map(bottom => {
    number(top).times(try number(bottom).reciprocal())
  }))

  signed = fractions + fractions.map(x => x.negative())
  for x in signed {
    for y in signed {
      expect x.plus(y).plus(y.negative()) == x
      expect y.reciprocal()?.times(x.times(y)) == x
      expect (x.at_most(y) and y.at_most(x)) == (x == y)
    }
  }
}
