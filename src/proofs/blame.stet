// Why a station that isn't named can't change the answer.
part of blame

proof fn gives_one_answer(context: Context, x: Ratio?, y: Ratio?) {
  require context.rest.holds(ratio.whole(0)), context.confuses(x, y)
  claim context.comparison.is_true(x) == context.comparison.is_true(y)
}

// If the rest can be anything, it can be the opposite of either value.
proof fn tells_all_apart(context: Context, x: Ratio?, y: Ratio?) {
  require context.rest is :anything, context.confuses(x, y)
  claim x == y

  if x is some(a) and y is some(b) {
    prove side(context.comparison, algebra.subtract(a, a))
      == side(context.comparison, algebra.subtract(b, a))
    prove side(context.comparison, algebra.subtract(a, b))
      == side(context.comparison, algebra.subtract(b, b))
    ratio.sign_of_difference(a, a)
    ratio.sign_of_difference(a, b)
    ratio.sign_of_difference(b, a)
    ratio.sign_of_difference(b, b)
  }
}

proof fn one_at_a_time(
  context: Context,
  operator: Operator,
  x: Ratio?,
  new_x: Ratio?,
  y: Ratio?,
  new_y: Ratio?,
) {
  require context.confuses(operator.apply(x, y), operator.apply(new_x, y))
  require context.confuses(operator.apply(y, new_x), operator.apply(new_y, new_x))
  claim context.confuses(operator.apply(x, y), operator.apply(new_x, new_y))
}

// The side of a minimum is the lesser of its operands' sides, and likewise for a maximum.
proof fn through_extreme(context: Context, operator: Operator, x: Ratio?, y: Ratio?, z: Ratio?) {
  require operator is :lesser | :greater, context.confuses(x, y)
  claim context.confuses(operator.apply(x, z), operator.apply(y, z))

  prove every rest: Ratio? {
    if context.rest.holds(rest) {
      side(context.comparison, add(operator.apply(x, z), rest))
        == side(context.comparison, add(operator.apply(y, z), rest))
    }
  } by {
    if x is some(a) and y is some(b) and z is some(c) and rest is some(r) {
      // Either operand may be the lesser, both before the change and after it.
      sides_keep_order(context.comparison, a, c, r)
      sides_keep_order(context.comparison, c, a, r)
      sides_keep_order(context.comparison, b, c, r)
      sides_keep_order(context.comparison, c, b, r)
    }
  }
}

proof fn sides_keep_order(comparison: Comparison, a: Ratio, b: Ratio, rest: Ratio) {
  claim side(comparison, add(a, rest)) is some(low)
    and side(comparison, add(b, rest)) is some(high)
    and (low <= high or not a.at_most(b))

  if a.at_most(b) { ratio.plus_keeps_order(a, rest, b, rest) }
}

proof fn through_sum(outer: Context, inner: Context, x: Ratio?, y: Ratio?, z: Ratio?) {
  require inner.comparison == outer.comparison, inner.confuses(x, y)
  require every rest: Ratio? {
    if outer.rest.holds(rest) { inner.rest.holds(add(rest, z)) }
  }

  claim outer.confuses(add(x, z), add(y, z))

  prove every rest: Ratio? {
    if outer.rest.holds(rest) {
      side(outer.comparison, add(add(x, z), rest)) == side(outer.comparison, add(add(y, z), rest))
    }
  } by {
    algebra.commutes(:plus, rest, z)
    algebra.associates(:plus, x, z, rest)
    algebra.associates(:plus, y, z, rest)
  }
}

// Both sides of the comparison are divided by the factor.
proof fn through_product(outer: Context, inner: Context, x: Ratio?, y: Ratio?, factor: Ratio) {
  require factor.sign() != 0, inner.confuses(x, y)
  require inner.comparison
    == if factor.sign() < 0 { mirrored(outer.comparison) } else { outer.comparison }
  require every rest: Ratio? {
    if outer.rest.holds(rest) {
      inner.rest.holds(algebra.multiply(rest, factor.reciprocal()))
    }
  }

  claim outer.confuses(algebra.multiply(x, factor), algebra.multiply(y, factor))

  prove every rest: Ratio? {
    if outer.rest.holds(rest) {
      side(outer.comparison, add(algebra.multiply(x, factor), rest))
        == side(outer.comparison, add(algebra.multiply(y, factor), rest))
    }
  } by {
    divides_through(x, factor, rest)
    divides_through(y, factor, rest)
  }
}

proof fn divides_through(x: Ratio?, factor: Ratio, rest: Ratio?) {
  require factor.sign() != 0
  claim add(algebra.multiply(x, factor), rest)
    == algebra.multiply(add(x, algebra.multiply(rest, factor.reciprocal())), factor)

  ratio.reciprocal_cancels(factor)
  algebra.distributes(x, algebra.multiply(rest, factor.reciprocal()), factor)
  algebra.associates(:times, rest, factor.reciprocal(), factor)
}

// Whether one share can stand in for the other in a filtered number, whatever it's joined with.
spec fn Context.confuses_shares(self, operator: Operator, x: ExactShare, y: ExactShare) -> Bool {
  match operator {
    :plus | :times => x.total(operator) == y.total(operator)
    :lesser | :greater =>
      (x is :nothing) == (y is :nothing) and @confuses(x.total(operator), y.total(operator))
  }
}

// The same, for what the known neighbors and the first few others give at two lists of counts.
spec fn Context.confuses_members(self, pool: Pool, end: Int, a: [Int], b: [Int]) -> Bool {
  @confuses_shares(pool.operator, pool.share_before(end, a), pool.share_before(end, b))
}

proof fn through_join(
  context: Context,
  operator: Operator,
  x: ExactShare,
  y: ExactShare,
  z: ExactShare,
) {
  require context.confuses_shares(operator, x, y)
  claim context.confuses_shares(operator, x.join(operator, z), y.join(operator, z))

  if z is :given(value) and operator is :lesser | :greater {
    through_extreme(context, operator, x.total(operator), y.total(operator), value)
  }
}

proof fn through_join_all(
  context: Context,
  operator: Operator,
  x: ExactShare,
  y: ExactShare,
  rest: [ExactShare],
) {
  require context.confuses_shares(operator, x, y)
  decreases rest.size
  claim context.confuses_shares(operator, join_all(operator, x, rest), join_all(operator, y, rest))

  if rest.last() is some(last) {
    earlier = rest[..rest.size - 1]
    through_join_all(context, operator, x, y, earlier)
    through_join(
      context,
      operator,
      join_all(operator, x, earlier),
      join_all(operator, y, earlier),
      last,
    )
  }
}

// The counts can be changed in the earlier neighbors, and then in the next one. What matters about
// that one is its share together with the known neighbors'.
proof fn one_more_member(context: Context, pool: Pool, at: Int, a: [Int], b: [Int]) {
  require 0 <= at < pool.open.size, context.confuses_members(pool, at, a, b)
  require context.confuses_shares(
    pool.operator,
    pool.known.exact().join(pool.operator, pool.open[at].share(a)),
    pool.known.exact().join(pool.operator, pool.open[at].share(b)),
  )
  claim context.confuses_members(pool, at + 1, a, b)

  (operator, known) = (pool.operator, pool.known.exact())
  (x, y) = (pool.open[at].share(a), pool.open[at].share(b))
  earlier = pool.shares_before(at, b)
  next_member(pool, at, a)
  next_member(pool, at, b)
  through_join(context, operator, pool.share_before(at, a), pool.share_before(at, b), x)
  through_join_all(context, operator, known.join(operator, x), known.join(operator, y), earlier)
  joins_early(operator, known, earlier, x)
  joins_early(operator, known, earlier, y)
}
