import ./fraction { Fraction }
import ./range { Range }
import ./shorthand { compare, number, offline, pool_of }

fn from_to(low: Int, high: Int) -> Range { :between(Fraction.whole(low), Fraction.whole(high)) }

const spans: List<Span> = offline([12])
const always: Formula = compare(:bikes(0), :at_most, 12)
const maybe: Formula = compare(:bikes(0), :at_least, 10)

test "known shares are worked out, and a neighbor that's left out spoils nothing" {
  var pool = Pool { operator: :plus }
  pool.add(:tested(always, number(2)), spans)
  pool.add(:tested(:negated(always), :no_value), spans)
  pool.add(:tested(always, number(3)), spans)
  expect pool == Pool { operator: :plus, known: :number(Fraction.whole(5)), known_count: 2 }
}

test "a neighbor that may be left out widens the range" {
  (open, sure) = (Member.tested(maybe, number(7)), Member.tested(always, number(9)))
  expect pool_of(:plus, [open, sure], spans).range(spans) == from_to(9, 16)
  expect pool_of(:lesser, [open, sure], spans).range(spans) == from_to(7, 9)
  expect pool_of(:lesser, [open], spans).range(spans)
    == :between_or_none(Fraction.whole(7), Fraction.whole(7))
}

test "dividing by a count gives at most 1" {
  one = Member.tested(maybe, number(1))
  expect Term.reciprocal(pool_of(:plus, [one], spans)).range(spans)
    == :between_or_none(Fraction.whole(1), Fraction.whole(1))
}
