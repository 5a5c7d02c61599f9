import ./formula { Term }
import ./pool { Member }
import ./shorthand { always, from_to, from_to_or_none, maybe, mean_of, number, one_offline }

fn sure(value: Int) -> Member { :tested(always, number(value)) }
fn open(value: Int) -> Member { :tested(maybe, number(value)) }

fn range_of(members: [Member]) -> Range { mean_of(members, one_offline).range(one_offline) }

test "only the neighbors that pass share the total" {
  expect range_of([sure(2), :tested(:negated(always), :no_value), sure(4)]) == from_to(3, 3)
  expect range_of([sure(2), :tested(always, :bikes(0))]) == from_to(1, 7)
}

test "a neighbor that may be left out counts only where it moves the average farther" {
  expect range_of([sure(6), open(6)]) == from_to(6, 6)
  expect range_of([sure(6), open(0), open(10)]) == from_to(3, 8)

  // The 4 is below the 6, but would lift the average of that and the 0.
  expect range_of([sure(6), open(4), open(0), open(100)]) == from_to(3, 53)
}

test "an average has no value if none passes, or one that passes has none" {
  expect range_of([]) == :no_value
  expect range_of([sure(1), :tested(always, :no_value)]) == :no_value
  expect range_of([:tested(maybe, :no_value)]) == :no_value
  expect range_of([open(1), open(2), open(9)]) == from_to_or_none(1, 9)
  expect range_of([sure(1), :tested(maybe, :no_value)]) == from_to_or_none(1, 1)
}

test "dividing by an average that may be zero has a limit" {
  inverse = Term.reciprocal(mean_of([sure(0), sure(0), open(1)], one_offline))
  expect inverse.range(one_offline) == from_to_or_none(3, 3)
}
