// A filtered average, written in terms of the counts that aren't known.
//
// A neighbor that may be left out moves both the total and how many share it, so dividing the range
// of one by the range of the other would be too wide, and would block settled comparisons.
import ./algebra { divide }
import ./formula { Span, fits }
import ./fraction { Fraction }
import ./height { Height }
import ./pool { Pool }
import ./range { Range }
import ./ratio { Ratio }
import ./share { Extent }

pub data Mean { pool: Pool } where pool.operator is :plus

// What it means, once every station's count is given.
pub spec fn Mean.value(self, counts: [Int]) -> Ratio? {
  divide(@pool.share(counts).total(:plus), ratio.whole(@pool.passing(counts)))
}

// The range is exact if each neighbor's extent is, and no two of them turn on the same count.
pub fn Mean.range(self, spans: [Span]) -> Range {
  claim every counts: List<Int> {
    if fits(counts, spans) { result.holds(@value(counts)) }
  }

  claim result is not :anything

  extents = @pool.open.map(member => member.extent(spans))
  if @pool.known is :no_value or extents.any(extent => extent is :always(:no_value)) {
    return :no_value
  }

  low = @farthest(:down, extents) else return :no_value
  high = @farthest(:up, extents) else return :no_value
  is_never_empty = @pool.known_count > 0 or extents.any(extent => extent is :always(_))
  is_never_spoiled = extents.all(extent => {
    extent is :nothing | :sometimes(:between(_, _)) | :always(:between(_, _))
  })

  if is_never_empty and is_never_spoiled {
    :between(low, high)
  } else {
    :between_or_none(low, high)
  }
}

type Direction = down | up

// Whether going this way from one number leads to the other, or they're equal.
fn Direction.leads(self, from: Fraction, to: Fraction) -> Bool {
  if self is :down { to.at_most(from) } else { from.at_most(to) }
}

// The least or the greatest that the average can be, or none if no neighbor can give a number. This
// starts with all of them, and leaves out those that hold it back until it moves no farther.
fn Mean.farthest(self, direction: Direction, extents: [Extent]) -> Fraction? {
  var level = try @pulled(direction, extents, none)
  loop {
    next = @pulled(direction, extents, level) else panic("some number is as far as the average")
    if direction.leads(next, level) { return level }
    level = next
  }
}

// The average if each neighbor gives the farthest number that it can, but is left out if it may be
// and that number is short of the level.
fn Mean.pulled(self, direction: Direction, extents: [Extent], level: Fraction?) -> Fraction? {
  var total = if @pool.known is :number(known) { known } else { Fraction.whole(0) }
  var count: Int = @pool.known_count
  for extent in extents {
    :sometimes(values) | :always(values) = extent else continue
    (low, high) = values.ends() else continue
    end = if direction is :down { low } else { high }
    if extent is :sometimes(_) and level is some(mark) and not direction.leads(mark, end) {
      continue
    }

    total = total.plus(end)
    count += 1
  }

  total.times(try Fraction.whole(count).reciprocal())
}

pub fn Mean.height(self, spans: [Span]) -> Height {
  claim every counts: List<Int> {
    if fits(counts, spans) { result.covers(@value(counts)) }
  }

  most = @pool.known_count + @pool.open.size
  @pool.height(spans).combine(:times, Height.up_to(most).reciprocal())
}
