// A filtered average, written in terms of the counts that aren't known.
//
// A neighbor that may be left out moves both the total and how many it's divided by, so dividing
// the range of one by the range of the other would be too wide, and would block settled
// comparisons.
part proofs/mean

import ./algebra { divide }
import ./formula { Span, fits }
import ./fraction { Fraction }
import ./height { Height }
import ./pool { Pool }
import ./range { Range }
import ./ratio { Ratio }
import ./share { Extent }

pub data Mean { pool: Pool } where pool.operator is :plus

// What it means, once every station's count is given.
pub spec fn Mean.value(self, counts: [Int]) -> Ratio? {
  divide(@pool.share(counts).total(:plus), ratio.whole(@pool.passing(counts)))
}

// The range is exact if each neighbor's extent is, and no two of them turn on the same count.
pub fn Mean.range(self, spans: [Span]) -> Range {
  claim every counts: List<Int> {
    if fits(counts, spans) { result.holds(@value(counts)) }
  } by {
    when_it_has_a_value(self, @pool.open.size, counts)
  }

  claim result is not :anything

  extents = @pool.open.map(member => member.extent(spans))
  prove every counts: List<Int> {
    if fits(counts, spans) { @lies_in(extents, counts) }
  }

  if @pool.known is :no_value or extents.any(extent => extent is :always(:no_value)) {
    return :no_value
  }

  low = @farthest(:down, extents) else return :no_value
  high = @farthest(:up, extents) else return :no_value
  is_never_empty = @pool.known_count > 0 or extents.any(extent => extent is :always(_))
  is_never_spoiled = extents.all(extent => {
    extent is :nothing | :sometimes(:between(_, _)) | :always(:between(_, _))
  })

  if is_never_empty and is_never_spoiled {
    :between(low, high)
  } else {
    :between_or_none(low, high)
  }
}

type Direction = down | up

// Whether going this way from one number leads to the other, or they're equal.
fn Direction.leads(self, from: Fraction, to: Fraction) -> Bool {
  if self is :down { to.at_most(from) } else { from.at_most(to) }
}

// The least or the greatest that the average can be, or none if no neighbor can give a number. This
// starts with all of them, and leaves out those that hold it back until it moves no farther.
fn Mean.farthest(self, direction: Direction, extents: [Extent]) -> Fraction? {
  claim every counts: List<Int> {
    if @lies_in(extents, counts) {
      if result is some(limit) {
        direction.stops(@value(counts), limit)
      } else {
        @value(counts) is none
      }
    }
  }

  var level = try @average_past(direction, extents, none)
  loop {
    next =
      @average_past(direction, extents, level) else panic("some number is as far as the average")
    if direction.leads(next, level) { return level }
    level = next
  }
}

// The average if each neighbor does what moves it farthest past the level.
fn Mean.average_past(self, direction: Direction, extents: [Extent], level: Fraction?) -> Fraction? {
  claim every counts: List<Int> {
    if @lies_in(extents, counts) and level is none and result is none { @value(counts) is none }
  }

  claim every counts: List<Int> {
    if @lies_in(extents, counts)
        and level is some(mark)
        and result is some(average)
        and direction.stops(average.exact(), mark) {
      direction.stops(@value(counts), mark)
    }
  }

  var total = if @pool.known is :number(known) { known } else { Fraction.whole(0) }
  var count: Size = @pool.known_count
  for at, extent in extents {
    invariant every counts: List<Int> {
      if @lies_in(extents, counts) {
        @is_outdone(at, counts, direction, level, total.exact(), count)
      }
    }

    spec (total_before, count_before) = (total.exact(), count)
    given = direction.farthest_share(extent, level)
    if given is some(end) {
      total = total.plus(end)
      count += 1
    }

    prove every counts: List<Int> {
      if @lies_in(extents, counts) {
        @is_outdone(at + 1, counts, direction, level, total.exact(), count)
      }
    } by {
      if @lies_in(extents, counts) {
        if given is some(end) {
          counting_outdoes(
            self,
            at,
            counts,
            direction,
            level,
            total_before,
            count_before,
            end.exact(),
          )
        } else {
          skipping_outdoes(self, at, counts, direction, level, total_before, count_before)
        }
      }
    }
  }

  prove every counts: List<Int> {
    if @lies_in(extents, counts) {
      @is_limited_by(counts, direction, level, total.exact(), count)
    }
  } by {
    if @lies_in(extents, counts) {
      outdoing_all(self, counts, direction, level, total.exact(), count)
    }
  }

  total.times(try Fraction.whole(count).reciprocal())
}

// The farthest number that a neighbor can give, or none if it may be left out and that number is
// short of the level.
fn Direction.farthest_share(self, extent: Extent, level: Fraction?) -> Fraction? {
  :sometimes(values) | :always(values) = extent else return none
  (low, high) = try values.ends()
  end = if self is :down { low } else { high }
  if extent is :sometimes(_) and level is some(mark) and not @leads(mark, end) { return none }
  end
}

pub fn Mean.height(self, spans: [Span]) -> Height {
  claim every counts: List<Int> {
    if fits(counts, spans) { result.covers(@value(counts)) }
  }

  most = @pool.known_count + @pool.open.size
  @pool.height(spans).combine(:times, Height.up_to(most).reciprocal())
}
