import ./shorthand { from_to }

// The claims say that a range is wide enough. This says that it's no wider than it has to be.
test "both ends of a result are reached" {
  a = each(-2..=2)
  b = each(a..=2)
  c = each(-2..=2)
  d = each(c..=2)
  operator = each(Operator.all)
  var values = List<Int>()
  for x in a..=b {
    for y in c..=d {
      values.push(match operator {
        :plus => x + y
        :times => x * y
        :lesser => min(x, y)
        :greater => max(x, y)
      })
    }
  }

  values.sort()
  expect from_to(a, b).combine(operator, from_to(c, d))
    == from_to(values[0], values[values.size - 1])
}

test "a reciprocal is only bounded away from zero" {
  quarter = Fraction.read("0.25") else panic("that's a number")
  expect from_to(1, 4).reciprocal() == :between(quarter, Fraction.whole(1))
  expect from_to(-1, -1).reciprocal() == from_to(-1, -1)
  expect from_to(0, 0).reciprocal() == :no_value
  expect from_to(each(-1, 0), 4).reciprocal() == :anything
}

test "arithmetic on no value has no value" {
  expect Range.no_value.combine(each(Operator.all), each(from_to(0, 0), :anything)) == :no_value
}

test "a whole number that may be zero has a reciprocal from -1 to 1" {
  one = Fraction.whole(1)
  quarter = Fraction.read("0.25") else panic("that's a number")
  expect from_to(0, 4).reciprocal_within(one) == :between_or_none(quarter, one)
  expect from_to(-4, 0).reciprocal_within(one)
    == :between_or_none(one.negative(), quarter.negative())
  expect from_to(-4, 4).reciprocal_within(one) == :between_or_none(one.negative(), one)
}
