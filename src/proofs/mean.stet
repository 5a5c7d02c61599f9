// Why an average stays within its range. It's on one side of a level just when the neighbors'
// differences from that level add up to something on that side of zero. In that sum, each neighbor
// can be taken by itself.
part of mean

// Whether each extent is limited, and holds its neighbor's share.
spec fn Mean.lies_in(self, extents: [Extent], counts: [Int]) -> Bool {
  extents.size == @pool.open.size and every i, extent in extents {
    extent.is_limited() and extent.holds(@pool.open[i].share(counts))
  }
}

// What the known neighbors and the first few others add up to, and how many of them pass.
spec fn Mean.total_before(self, end: Int, counts: [Int]) -> Ratio? {
  @pool.share_before(end, counts).total(:plus)
}

spec fn Mean.passing_before(self, end: Int, counts: [Int]) -> Int {
  @pool.known_count + share.count_given(@pool.shares_before(end, counts))
}

proof fn one_more_neighbor(mean: Mean, at: Int, counts: [Int]) {
  require 0 <= at < mean.pool.open.size
  claim mean.total_before(at + 1, counts)
    == algebra.add(mean.total_before(at, counts), mean.pool.open[at].share(counts).total(:plus))
  claim mean.passing_before(at + 1, counts)
    == mean.passing_before(at, counts) + mean.pool.open[at].share(counts).count()

  pool.next_member(mean.pool, at, counts)
}

proof fn when_it_has_a_value(mean: Mean, end: Int, counts: [Int]) {
  require 0 <= end <= mean.pool.open.size
  decreases end
  claim (mean.total_before(end, counts) is none)
    == (mean.pool.known is :no_value
      or any i in 0..end { mean.pool.open[i].share(counts) == :given(none) })
  claim if any i in 0..end { mean.pool.open[i].share(counts) is not :nothing } {
    mean.passing_before(end, counts) > 0
  }

  if end > 0 { when_it_has_a_value(mean, end - 1, counts) }
}

spec fn Direction.orders(self, from: Ratio, to: Ratio) -> Bool {
  if self is :down { to.at_most(from) } else { from.at_most(to) }
}

// Whether the value, if there is one, goes no farther than the limit.
spec fn Direction.stops(self, value: Ratio?, limit: Fraction) -> Bool {
  if value is some(x) { @orders(x, limit.exact()) }
}

// The sum of some numbers' differences from the level.
spec fn surplus(total: Ratio, count: Int, level: Ratio) -> Ratio {
  opaque
  total.plus(ratio.whole(-count).times(level))
}

proof fn surplus_adds(total: Ratio, count: Int, next: Ratio, level: Ratio) {
  claim surplus(total.plus(next), count + 1, level)
    == surplus(total, count, level).plus(surplus(next, 1, level))

  (many, one) = (ratio.whole(-count), ratio.whole(-1))
  ratio.whole_arithmetic(many, one)
  ratio.times_distributes(many, one, level)
  algebra.regroups(total, next, many.times(level), one.times(level))
}

proof fn surplus_shows_the_side(total: Ratio, count: Int, level: Ratio) {
  require count > 0
  claim divide(total, ratio.whole(count)) is some(average)
    and average.at_most(level) == surplus(total, count, level).at_most(ratio.whole(0))
    and level.at_most(average) == ratio.whole(0).at_most(surplus(total, count, level))

  ratio.is_its_own_fraction(total)
  ratio.is_its_own_fraction(level)
  ratio.product_of_fractions(total.top, total.bottom, 1, count)
  ratio.order_of_fractions(total.top, total.bottom * count, level.top, level.bottom)
  ratio.order_of_fractions(level.top, level.bottom, total.top, total.bottom * count)
  ratio.sum_of_fractions(total.top, total.bottom, -count * level.top, level.bottom)
  ratio.sign_of_fraction(
    total.top * level.bottom - count * level.top * total.bottom,
    total.bottom * level.bottom,
  )
}

proof fn surplus_of_one(x: Ratio, level: Ratio) {
  claim x.at_most(level) == surplus(x, 1, level).at_most(ratio.whole(0))
  claim level.at_most(x) == ratio.whole(0).at_most(surplus(x, 1, level))

  surplus_shows_the_side(x, 1, level)
}

proof fn surplus_keeps_order(direction: Direction, x: Ratio, y: Ratio, level: Ratio) {
  require direction.orders(x, y)
  claim direction.orders(surplus(x, 1, level), surplus(y, 1, level))

  offset = ratio.whole(-1).times(level)
  sums_keep_order(direction, x, y, offset, offset)
}

proof fn sums_keep_order(direction: Direction, a: Ratio, b: Ratio, c: Ratio, d: Ratio) {
  require direction.orders(a, b), direction.orders(c, d)
  claim direction.orders(a.plus(c), b.plus(d))

  if direction is :down { ratio.plus_keeps_order(b, d, a, c) }

  // The same holds going up.
  if direction is :up { ratio.plus_keeps_order(a, c, b, d) }
}

// Whether some numbers with this total and count move the average at least as far as the first few
// neighbors. With no level, none has been left out, so there are at least as many of them.
spec fn Mean.is_outdone(
  self,
  at: Int,
  counts: [Int],
  direction: Direction,
  level: Fraction?,
  total: Ratio,
  count: Int,
) -> Bool {
  actual = @total_before(at, counts) else return true
  passing = @passing_before(at, counts)
  mark = level else return passing <= count
  direction.orders(surplus(actual, passing, mark.exact()), surplus(total, count, mark.exact()))
}

// A neighbor may be counted at the far end of its range, if it's sure to pass or that end reaches
// the level.
proof fn counting_outdoes(
  mean: Mean,
  at: Int,
  counts: [Int],
  direction: Direction,
  level: Fraction?,
  total: Ratio,
  count: Int,
  end: Ratio,
) {
  require 0 <= at < mean.pool.open.size, mean.is_outdone(at, counts, direction, level, total, count)
  require match mean.pool.open[at].share(counts) {
    :nothing => if level is some(mark) { direction.orders(mark.exact(), end) }
    :given(value) => if value is some(x) { direction.orders(x, end) }
  }

  claim mean.is_outdone(at + 1, counts, direction, level, total.plus(end), count + 1)

  one_more_neighbor(mean, at, counts)
  if level is some(fraction) and mean.total_before(at, counts) is some(actual) {
    (mark, passing) = (fraction.exact(), mean.passing_before(at, counts))
    (behind, ahead) = (surplus(actual, passing, mark), surplus(total, count, mark))
    surplus_adds(total, count, end, mark)
    match mean.pool.open[at].share(counts) {
      :nothing => {
        surplus_of_one(end, mark)
        sums_keep_order(direction, behind, ahead, ratio.whole(0), surplus(end, 1, mark))
      }
      :given(value) => if value is some(x) {
        surplus_adds(actual, passing, x, mark)
        surplus_keeps_order(direction, x, end, mark)
        sums_keep_order(direction, behind, ahead, surplus(x, 1, mark), surplus(end, 1, mark))
      }
    }
  }
}

// A neighbor may be skipped if it can't give a number beyond the level.
proof fn skipping_outdoes(
  mean: Mean,
  at: Int,
  counts: [Int],
  direction: Direction,
  level: Fraction?,
  total: Ratio,
  count: Int,
) {
  require 0 <= at < mean.pool.open.size, mean.is_outdone(at, counts, direction, level, total, count)
  require if mean.pool.open[at].share(counts) is :given(some(x)) {
    level is some(mark) and direction.stops(x, mark)
  }

  claim mean.is_outdone(at + 1, counts, direction, level, total, count)

  one_more_neighbor(mean, at, counts)
  if level is some(fraction)
      and mean.total_before(at, counts) is some(actual)
      and mean.pool.open[at].share(counts) is :given(some(x)) {
    (mark, passing) = (fraction.exact(), mean.passing_before(at, counts))
    (behind, ahead) = (surplus(actual, passing, mark), surplus(total, count, mark))
    surplus_adds(actual, passing, x, mark)
    surplus_of_one(x, mark)
    sums_keep_order(direction, behind, ahead, surplus(x, 1, mark), ratio.whole(0))
  }
}

// If these numbers don't take the average past the level, then nor do the neighbors. With no level,
// if there are no such numbers then the average has no value.
spec fn Mean.is_limited_by(
  self,
  counts: [Int],
  direction: Direction,
  level: Fraction?,
  total: Ratio,
  count: Int,
) -> Bool {
  mark = level else return count > 0 or @value(counts) is none
  if divide(total, ratio.whole(count)) is some(average) and direction.stops(average, mark) {
    direction.stops(@value(counts), mark)
  }
}

proof fn outdoing_all(
  mean: Mean,
  counts: [Int],
  direction: Direction,
  level: Fraction?,
  total: Ratio,
  count: Int,
) {
  require count >= 0, mean.is_outdone(mean.pool.open.size, counts, direction, level, total, count)
  claim mean.is_limited_by(counts, direction, level, total, count)

  passing = mean.pool.passing(counts)
  if level is some(mark)
      and count > 0
      and passing > 0
      and mean.pool.share(counts).total(:plus) is some(actual) {
    surplus_shows_the_side(total, count, mark.exact())
    surplus_shows_the_side(actual, passing, mark.exact())
  }
}
