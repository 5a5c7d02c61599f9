import ./fraction { Fraction }
import ./shorthand { always, from_to, from_to_or_none, maybe, number, one_offline, pool_of }

test "known shares are worked out, and a neighbor that's left out spoils nothing" {
  var pool = Pool { operator: :plus }
  pool.add(:tested(always, number(2)), one_offline)
  pool.add(:tested(:negated(always), :no_value), one_offline)
  pool.add(:tested(always, number(3)), one_offline)
  expect pool == Pool { operator: :plus, known: :number(Fraction.whole(5)), known_count: 2 }
}

test "a neighbor that may be left out widens the range" {
  (open, sure) = (Member.tested(maybe, number(7)), Member.tested(always, number(9)))
  expect pool_of(:plus, [open, sure], one_offline).range(one_offline) == from_to(9, 16)
  expect pool_of(:lesser, [open, sure], one_offline).range(one_offline) == from_to(7, 9)
  expect pool_of(:lesser, [open], one_offline).range(one_offline) == from_to_or_none(7, 7)
}

test "dividing by a count gives at most 1" {
  one = Member.tested(maybe, number(1))
  expect Term.reciprocal(pool_of(:plus, [one], one_offline)).range(one_offline)
    == from_to_or_none(1, 1)
}
