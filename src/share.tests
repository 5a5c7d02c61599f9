fn number(value: Int) -> Share { :number(Fraction.whole(value)) }

// Some of the shares that a neighbor might give, and at least one.
fn some_shares(choice: Int) -> List<Share> {
  all: List<Share> = [:nothing, :no_value, number(-2), number(1), number(3)]
  all.filter(share => ((choice >> (all.find(share) else 0)) & 1) == 1)
}

test "a neighbor that's left out adds nothing, not even a missing value" {
  operator = each(Operator.all)
  share = each(number(5), :no_value, :nothing)
  expect share.join(operator, :nothing) == share
  expect Share.nothing.join(operator, share) == share
}

test "if none passes, a sum is 0, and a minimum or a maximum has no value" {
  expect Extent.nothing.total(:plus) == Range.exactly(Fraction.whole(0))
  expect Extent.nothing.total(each(:lesser, :greater)) == :no_value
}

// The claims say that an extent is wide enough. This says that it's no wider than it has to be.
test "the extent of two neighbors is that of all their combinations" {
  operator = each(Operator.all)
  for first in 1..32 {
    for second in 1..32 {
      (left, right) = (some_shares(first), some_shares(second))
      combinations = left.flat_map(x => right.map(y => x.join(operator, y)))
      expect Extent.of(left).join(operator, Extent.of(right)) == Extent.of(combinations)
    }
  }
}

test "a share is known just when it has one possibility" {
  shares = some_shares(each(1..32))
  expect Extent.of(shares).known() == if shares is [only] { only } else { none }
}
