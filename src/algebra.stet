// Sums, products, minimums and maximums of lists of numbers that may have no value, and the laws
// that let them be worked out in any order. None of this is built.
import ./range { Operator }
import ./ratio { Ratio }

pub spec fn add(a: Ratio?, b: Ratio?) -> Ratio? { Operator.plus.apply(a, b) }
pub spec fn multiply(a: Ratio?, b: Ratio?) -> Ratio? { Operator.times.apply(a, b) }
pub spec fn negate(a: Ratio?) -> Ratio? { multiply(a, ratio.whole(-1)) }
pub spec fn subtract(a: Ratio?, b: Ratio?) -> Ratio? { add(a, negate(b)) }
pub spec fn divide(a: Ratio?, b: Ratio?) -> Ratio? { multiply(a, range.reciprocal_of(b)) }

// Puts the operator between the values. With none, a sum is 0, a product is 1, and a minimum or a
// maximum has no value.
pub spec fn fold(operator: Operator, values: [Ratio?]) -> Ratio? {
  if values.size == 0 {
    return match operator {
      :plus => ratio.whole(0)
      :times => ratio.whole(1)
      :lesser | :greater => none
    }
  }

  if values.size == 1 { return values[0] }
  operator.apply(fold(operator, values[..values.size - 1]), values[values.size - 1])
}

// The mean of no values has no value.
pub spec fn mean(values: [Ratio?]) -> Ratio? {
  divide(fold(:plus, values), ratio.whole(values.size))
}

pub proof fn commutes(operator: Operator, a: Ratio?, b: Ratio?) {
  claim operator.apply(a, b) == operator.apply(b, a)
}

pub proof fn associates(operator: Operator, a: Ratio?, b: Ratio?, c: Ratio?) {
  claim operator.apply(operator.apply(a, b), c) == operator.apply(a, operator.apply(b, c))

  if a is some(x) and b is some(y) and c is some(z) {
    ratio.plus_associates(x, y, z)
    ratio.times_associates(x, y, z)
  }
}

pub proof fn swaps(operator: Operator, a: Ratio?, b: Ratio?, c: Ratio?) {
  claim operator.apply(operator.apply(a, b), c) == operator.apply(operator.apply(a, c), b)

  associates(operator, a, b, c)
  commutes(operator, b, c)
}

pub proof fn regroups(a: Ratio?, b: Ratio?, c: Ratio?, d: Ratio?) {
  claim add(add(a, b), add(c, d)) == add(add(a, c), add(b, d))

  associates(:plus, add(a, b), c, d)
  swaps(:plus, a, b, c)
  associates(:plus, add(a, c), b, d)
}

pub proof fn distributes(a: Ratio?, b: Ratio?, factor: Ratio) {
  claim multiply(add(a, b), factor) == add(multiply(a, factor), multiply(b, factor))

  if a is some(x) and b is some(y) { ratio.times_distributes(x, y, factor) }
}

pub proof fn zero_and_one(a: Ratio?) {
  claim add(a, ratio.whole(0)) == a and add(ratio.whole(0), a) == a
  claim multiply(a, ratio.whole(1)) == a and multiply(ratio.whole(1), a) == a

  if a is some(x) { ratio.zero_and_one(x) }
}

pub proof fn fold_one_more(operator: Operator, values: [Ratio?], next: Ratio?) {
  claim if values.size > 0 or operator is :plus | :times {
    fold(operator, values + [next]) == operator.apply(fold(operator, values), next)
  }
}

pub proof fn fold_has_value(operator: Operator, values: [Ratio?]) {
  require every value in values { value is not none }
  decreases values.size
  claim (fold(operator, values) is not none) == (values.size > 0 or operator is :plus | :times)

  if values.size > 1 { fold_has_value(operator, values[..values.size - 1]) }
}

pub proof fn sum_of_ones(values: [Ratio?]) {
  require every value in values { value == ratio.whole(1) }
  decreases values.size
  claim fold(:plus, values) == ratio.whole(values.size)

  if values.size > 1 {
    sum_of_ones(values[..values.size - 1])
    ratio.whole_arithmetic(ratio.whole(values.size - 1), ratio.whole(1))
  }
}

pub proof fn fold_in_two(operator: Operator, front: [Ratio?], back: [Ratio?]) {
  require operator is :plus | :times or (front.size > 0 and back.size > 0)
  decreases back.size
  claim fold(operator, front + back) == operator.apply(fold(operator, front), fold(operator, back))

  if back.size > 1 {
    (rest, last) = (back[..back.size - 1], back[back.size - 1])
    fold_in_two(operator, front, rest)
    associates(operator, fold(operator, front), fold(operator, rest), last)
  }
}

// Any one value can be added last.
pub proof fn sum_without(values: [Ratio?], at: Int) {
  require 0 <= at < values.size
  claim fold(:plus, values) == add(fold(:plus, values.without(at)), values[at])

  (front, back) = (values[..at], values[at + 1..])
  fold_in_two(:plus, front + [values[at]], back)
  swaps(:plus, fold(:plus, front), values[at], fold(:plus, back))
}

pub proof fn sum_scales(values: [Ratio?], factor: Ratio, scaled: [Ratio?]) {
  require scaled.size == values.size
  require every i, value in values { scaled[i] == multiply(value, factor) }
  decreases values.size
  claim fold(:plus, scaled) == multiply(fold(:plus, values), factor)

  if values.size > 1 {
    last = values.size - 1
    sum_scales(values[..last], factor, scaled[..last])
    distributes(fold(:plus, values[..last]), values[last], factor)
  }
}
