// A filtered sum, minimum or maximum, written in terms of the counts that aren't known.
import ./formula { Formula, Span, Term, fits }
import ./height { Height }
import ./lookup { Lookup }
import ./range { Operator }
import ./ratio
import ./share { ExactShare, Extent, Share }

pub data Pool {
  operator: Operator,
  known: Share = :nothing,  // From all the neighbors whose shares are known.
  known_count: Size = 0,    // How many of those pass.
  open: List<Member> = [],  // The others.
}

// One neighbor.
pub type Member =
  | tested(filter: Formula, term: Term)  // It gives the term if it passes, and otherwise nothing.
  | listed(Lookup)

// What it means, once every station's count is given.
pub spec fn Pool.share(self, counts: [Int]) -> ExactShare {
  share.join_all(@operator, @known.exact(), @open.map(member => member.share(counts)))
}

// How many neighbors pass, once every station's count is given.
pub spec fn Pool.passing(self, counts: [Int]) -> Int {
  @known_count + share.count_given(@open.map(member => member.share(counts)))
}

pub spec fn Pool.shares_before(self, end: Int, counts: [Int]) -> [ExactShare] {
  @open[..end.clamp(0, @open.size)].map(member => member.share(counts))
}

// The share of the known neighbors and of the first few others.
pub spec fn Pool.share_before(self, end: Int, counts: [Int]) -> ExactShare {
  share.join_all(@operator, @known.exact(), @shares_before(end, counts))
}

pub proof fn next_member(pool: Pool, at: Int, counts: [Int]) {
  require 0 <= at < pool.open.size
  claim pool.share_before(at + 1, counts)
    == pool.share_before(at, counts).join(pool.operator, pool.open[at].share(counts))
}

pub spec fn Member.share(self, counts: [Int]) -> ExactShare {
  match self {
    :tested(filter, term) => share.of(filter.is_true(counts), term.value(counts))
    :listed(lookup) => lookup.share(counts)
  }
}

// Whether every neighbor is known to be left out.
pub fn Pool.is_empty(self) -> Bool { @known is :nothing and @open.is_empty() }

pub fn Pool.add(edit self, take member: Member, spans: [Span]) {
  claim @operator == old @operator
  claim every counts: List<Int> {
    if fits(counts, spans) {
      @share(counts) == (old self).share(counts).join(@operator, member.share(counts))
    }
  } by {
    before = (old self).shares_before((old self).open.size, counts)
    share.joins_early(@operator, (old self).known.exact(), before, member.share(counts))
  }

  claim every counts: List<Int> {
    if fits(counts, spans) {
      @passing(counts) == (old self).passing(counts) + member.share(counts).count()
    }
  }

  if member.extent(spans).known() is some(given) {
    @known = @known.join(@operator, given)
    if given is not :nothing { @known_count += 1 }
  } else {
    @open.push(member)
  }
}

pub fn Pool.extent(self, spans: [Span]) -> Extent {
  claim every counts: List<Int> {
    if fits(counts, spans) { result.holds(@share(counts)) }
  }

  claim result.is_limited()

  var extent = Extent.exactly(@known)
  for at, member in @open {
    invariant extent.is_limited()
    invariant every counts: List<Int> {
      if fits(counts, spans) { extent.holds(@share_before(at, counts)) }
    }

    extent = extent.join(@operator, member.extent(spans))
  }

  extent
}

pub fn Member.extent(self, spans: [Span]) -> Extent {
  claim every counts: List<Int> {
    if fits(counts, spans) { result.holds(@share(counts)) }
  }

  claim result.is_limited()

  match self {
    :tested(filter, term) => match filter.estimate(spans) {
      some(true) => :always(term.range(spans))
      some(false) => :nothing
      none => :sometimes(term.range(spans))
    }
    :listed(lookup) => lookup.extent_within(spans)
  }
}

pub fn Pool.height(self, spans: [Span]) -> Height {
  claim every counts: List<Int> {
    if fits(counts, spans) { result.covers(@share(counts).total(@operator)) }
  }

  // If none passes, the total is 0 or 1, or has no value.
  var height = Height.up_to(1).union(@known.height())
  for at, member in @open {
    invariant height.covers(ratio.whole(0)) and height.covers(ratio.whole(1))
    invariant every counts: List<Int> {
      if fits(counts, spans) { @share_before(at, counts).is_under(height) }
    }

    next = member.height(spans)
    height = height.combine(@operator, next).union(height).union(next)
    prove every counts: List<Int> {
      if fits(counts, spans) { @share_before(at + 1, counts).is_under(height) }
    } by {
      next_member(self, at, counts)
    }
  }

  height
}

fn Member.height(self, spans: [Span]) -> Height {
  claim every counts: List<Int> {
    if fits(counts, spans) { @share(counts).is_under(result) }
  }

  match self {
    :tested(_, term) => term.height(spans)
    :listed(lookup) => lookup.height
  }
}
