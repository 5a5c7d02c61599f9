import ./formula { Term }
import ./shorthand { compare, number, offline, plus, times }

fn depends_on(stations: [Size]) -> Verdict { :uncertain(Doubt { stations, gave_up: false }) }

// Always true, but only a search of every combination shows it.
fn tautology(term: Term) -> Formula { :compared(:equal, plus(term, times(number(-1), term))) }

test "each of the three verdicts" {
  total = plus(number(4), :bikes(0))
  expect decide(compare(total, :at_least, 4), offline([10])) == :fired
  expect decide(compare(total, :greater, 14), offline([10])) == :quiet
  expect decide(compare(total, :greater, 13), offline([10])) == depends_on([0])
}

test "a station that's mentioned twice has one count" {
  low = compare(:bikes(0), :less, 5)
  expect decide(:either(low, :negated(low)), offline([10])) == :fired
  expect decide(:both(low, :negated(low)), offline([10])) == :quiet
}

test "counts are whole numbers" {
  expect decide(compare(times(number(2), :bikes(0)), :unequal, 7), offline([10])) == :fired
}

test "one count in the middle of a huge range is found" {
  expect decide(compare(:bikes(0), :unequal, 12_345), offline([Int.max_value()])) == depends_on([0])
}

test "three stations of 20 docks are searched to the end" {
  total = plus(:bikes(0), plus(:bikes(1), :bikes(2)))
  expect decide(tautology(total), offline([20, 20, 20])) == :fired
}

test "a search that's cut short is uncertain, and says so" {
  formula = each(tautology(:bikes(0)), :negated(tautology(:bikes(0))))
  expect decide(formula, offline([20]), effort: each(0, 19))
    == :uncertain(Doubt { stations: [0], gave_up: true })
  expect decide(formula, offline([20]), effort: 20) is :fired | :quiet
}
