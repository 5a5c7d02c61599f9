import ./shorthand { number, plus, times }

test "known numbers are worked out" {
  expect sum([whole(2), product([whole(3), whole(4)])]).into_term() == number(14)
  expect sum([]).into_term() == number(0)
  expect extreme([whole(3), whole(1), whole(2)], least: true) == whole(1)
  expect extreme([whole(3), unknown(0), whole(5)], least: false)?.into_term()
    == :combined(:greater, :bikes(0), number(5))
}

test "like terms are collected" {
  docks = whole(15).minus(unknown(0))
  expect sum([unknown(0), docks]).into_term() == number(15)
  expect product([whole(3), unknown(0).minus(docks)]).into_term()
    == plus(times(number(6), :bikes(0)), number(-45))
}

test "what has no value is reported, and isn't canceled" {
  expect unknown(0).minus(unknown(0)).reciprocal() is none
  expect extreme([], least: each(true, false)) is none
  expect product([whole(0), no_value()]).into_term() == times(number(0), :no_value)
}
