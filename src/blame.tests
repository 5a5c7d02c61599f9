import ./shorthand { compare, mean_of, number, offline, plus, pool_of, times }

test "stations are named once each, in order" {
  total = plus(plus(:bikes(2), :bikes(0)), :bikes(2))
  expect stations_behind(compare(total, :less, 5), offline([9, 9, 9])) == [0, 2]
}

test "a settled part names nobody" {
  settled = compare(:bikes(0), :greater, 9)
  open = compare(:bikes(1), :less, 5)
  expect stations_behind(:either(settled, open), offline([9, 9])) == [1]
  expect stations_behind(:both(settled, open), offline([9, 9])) == []
}

test "a count that's known or multiplied by zero isn't named" {
  total = plus(plus(:bikes(0), times(number(0), :bikes(1))), :bikes(2))
  expect stations_behind(compare(total, :less, 5), offline([0, 9, 9])) == [2]
}

test "a station that's too small to matter to a maximum isn't named" {
  most = Term.combined(:greater, :bikes(0), :bikes(1))
  spans = offline([12, 20])
  expect stations_behind(compare(most, :greater, 12), spans) == [1]
  expect stations_behind(compare(most, :at_least, 12), spans) == [0, 1]
  expect stations_behind(compare(times(number(-2), most), :less, -24), spans) == [1]
  expect stations_behind(compare(times(number(-2), most), :at_most, -24), spans) == [0, 1]
}

test "a station that can't beat a known count isn't named" {
  most = Term.combined(:greater, :bikes(0), number(12))
  expect stations_behind(compare(times(most, :bikes(1)), :less, 30), offline([12, 9])) == [1]
}

test "a divisor that may be zero is named" {
  expect stations_behind(compare(:reciprocal(:bikes(0)), :greater, 0), offline([9])) == [0]
}

test "a divisor that can only spoil a minimum by being zero is named" {
  least = Term.combined(:lesser, plus(:reciprocal(:bikes(0)), number(20)), :bikes(1))
  expect stations_behind(compare(least, :less, 5), offline([9, 9])) == [0, 1]
}

test "a station that can only pass or fail a filter is named" {
  spans = offline([9, 9, 9])
  members = [0, 1, 2].map(at => Member.tested(compare(:bikes(at), :less, 5 * at), number(1)))
  expect stations_behind(compare(pool_of(:plus, members, spans), :less, 2), spans) == [1]
}

test "a station that's too small to matter to a filtered maximum isn't named" {
  spans = offline([12, 20, 0])
  members = [0, 1, 2].map(at => Member.tested(compare(:bikes(at), :unequal, 5), :bikes(at)))
  most = pool_of(:greater, members, spans)
  expect stations_behind(compare(most, :greater, 12), spans) == [1]
  expect stations_behind(compare(most, :at_least, 12), spans) == [0, 1]
}

test "a station that can only give zero to an average is named if it may be left out" {
  spans = offline([9, 9, 9])
  members = [0, 1, 2].map(at => Member.tested(compare(:bikes(at), :less, 5 * at), number(0)))
  average = mean_of(members + [Member.tested(compare(number(0), :equal, 0), number(6))], spans)
  expect stations_behind(compare(average, :less, 3), spans) == [1]
}
