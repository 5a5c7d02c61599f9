// A neighbor's share for each count that it could have. A range treats each mention of a count as a
// separate unknown, but this ties the filter and the number to the same one.
import ./formula { Formula, Span, Term, fits }
import ./height { Height }
import ./share { ExactShare, Extent, Share }

// The most docks that a station may have for its shares to be listed.
const max_docks = 1000

// The extent and the height are kept, since they're needed again and again.
pub type Lookup {
  pub readonly station: Size,
  shares: List<Share>,
  extent: Extent,
  pub readonly height: Height,
}
  claim @extent.is_limited()
  claim every listed in @shares {
    @extent.holds(listed.exact()) and listed.exact().is_under(@height)
  }

// The code panics at a count that isn't listed, so its share here doesn't matter.
pub spec fn Lookup.share(self, counts: [Int]) -> ExactShare {
  if @shares.get(counts.get(@station) else 0) is some(listed) { listed.exact() } else { :nothing }
}

// Whether an offline station passes, for each count from zero up. Returns none if its count is
// known, if it has too many docks, or if the filter turns on another unknown count.
pub fn passing(filter: Formula, station: Size, spans: [Span]) -> List<Bool>? {
  claim if result is some(passes) {
    has_every_count(passes, station, spans) and every counts: List<Int> {
      if fits(counts, spans) { passes[counts[station]] == filter.is_true(counts) }
    }
  }

  span = spans[station]
  if span.low > 0 or span.high == 0 or span.high > max_docks { return none }
  var exact = copy spans, passes = List<Bool>()
  for count in 0..span.high + 1 {
    invariant passes.size == count and differ_only_at(station, exact, spans)
    invariant every counts: List<Int> {
      if fits(counts, spans) and counts[station] < count {
        passes[counts[station]] == filter.is_true(counts)
      }
    }

    exact[station] = Span { low: count, high: count }
    passes.push(try filter.estimate(exact))
  }

  passes
}

spec fn has_every_count(passes: [Bool], station: Size, spans: [Span]) -> Bool {
  spans.get(station) is some(span) and span.low == 0 and passes.size == span.high + 1
}

spec fn differ_only_at(station: Size, a: [Span], b: [Span]) -> Bool {
  a.size == b.size and every i, span in a { i == station or span == b[i] }
}

// Returns none if the term turns on another unknown count, at a count that passes.
pub fn Lookup.of(term: Term, passes: [Bool], station: Size, spans: [Span]) -> Lookup? {
  proved require has_every_count(passes, station, spans)
  claim every counts: List<Int> {
    if result is some(lookup) and fits(counts, spans) {
      lookup.share(counts) == share.of(passes[counts[station]], term.value(counts))
    }
  }

  height = term.height(spans)
  var exact = copy spans, shares = List<Share>()
  for count, does_pass in passes {
    invariant shares.size == count and differ_only_at(station, exact, spans)
    invariant every listed in shares { listed.exact().is_under(height) }
    invariant every counts: List<Int> {
      if fits(counts, spans) and counts[station] < count {
        shares[counts[station]].exact() == share.of(passes[counts[station]], term.value(counts))
      }
    }

    exact[station] = Span { low: count, high: count }
    extent: Extent = if does_pass { :always(term.range(exact)) } else { :nothing }
    spec some_counts = exact.map(span => span.low)
    prove fits(some_counts, exact) and fits(some_counts, spans)
    shares.push(try extent.known())
  }

  extent = Extent.of(shares)
  Lookup { station, shares, extent, height }
}

pub fn Lookup.extent_within(self, spans: [Span]) -> Extent {
  claim every counts: List<Int> {
    if fits(counts, spans) { result.holds(@share(counts)) }
  }

  claim result.is_limited()

  span = spans[@station]
  possible = @shares[span.low..span.high + 1]
  if possible.size == @shares.size { @extent } else { Extent.of(possible) }
}

// A neighbor may be left out, give no value, or give the least or the greatest number that it can.
pub type Extreme = left_out | no_value | least | greatest

// The lowest count at which the neighbor does that, or none if it never does.
pub fn Lookup.count_at(self, extreme: Extreme) -> Int? {
  match extreme {
    :left_out => @shares.find(:nothing)
    :no_value => @shares.find(:no_value)
    :least | :greatest => {
      :sometimes(values) | :always(values) = @extent else return none
      (low, high) = try values.ends()
      @shares.find(:number(if extreme is :least { low } else { high }))
    }
  }
}
