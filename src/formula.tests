import ./shorthand { compare, number, offline, plus }

test "a comparison is settled whenever all of a station's counts agree" {
  comparison = each(Comparison.all)
  limit = each(3..=9)
  answers = Set.of([5, 6, 7].map(total => comparison.accepts((total - limit).sign())))
  estimate = compare(plus(number(5), :bikes(0)), comparison, limit).estimate(offline([2]))
  expect estimate == if answers.size == 1 { answers.keys().first() } else { none }
}

test "one side can settle `and` and `or`, but `not` settles nothing" {
  spans = offline([10])
  yes = compare(:bikes(0), :at_most, 10)
  no = compare(:bikes(0), :greater, 10)
  maybe = compare(:bikes(0), :less, 5)
  expect Formula.both(maybe, no).estimate(spans) == false
  expect Formula.both(maybe, yes).estimate(spans) is none
  expect Formula.either(maybe, yes).estimate(spans) == true
  expect Formula.either(no, maybe).estimate(spans) is none
  expect Formula.negated(maybe).estimate(spans) is none
  expect Formula.negated(no).estimate(spans) == true
}

test "every comparison with no value is false" {
  expect compare(:reciprocal(number(0)), each(Comparison.all), 1).estimate([]) == false
}
