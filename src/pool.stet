// A filtered sum, minimum or maximum, written in terms of the counts that aren't known.
import ./formula { Formula, Span, Term, fits }
import ./height { Height }
import ./lookup { Lookup }
import ./range { Operator }
import ./ratio { Ratio }
import ./share { ExactShare, Extent, Share }

pub data Pool {
  operator: Operator,
  known: Share = :nothing,  // From all the neighbors whose shares are known.
  open: List<Member> = [],  // The others.
}

// One neighbor.
pub type Member =
  | tested(filter: Formula, term: Term)  // It gives the term if it passes, and otherwise nothing.
  | listed(Lookup)

// What it means, once every station's count is given.
pub spec fn Pool.share(self, counts: [Int]) -> ExactShare {
  share.join_all(@operator, @known.exact(), @open.map(member => member.share(counts)))
}

pub spec fn Member.share(self, counts: [Int]) -> ExactShare {
  match self {
    :tested(filter, term) => if filter.is_true(counts) {
      :given(term.value(counts))
    } else {
      :nothing
    }
    :listed(lookup) => lookup.share(counts)
  }
}

// Whether every neighbor is known to be left out.
pub fn Pool.is_empty(self) -> Bool { @known is :nothing and @open.is_empty() }

pub fn Pool.add(edit self, take member: Member, spans: [Span]) {
  claim @operator == old @operator
  claim every counts: List<Int> {
    if fits(counts, spans) {
      @share(counts) == (old self).share(counts).join(@operator, member.share(counts))
    }
  }

  if member.extent(spans).known() is some(share) {
    @known = @known.join(@operator, share)
  } else {
    @open.push(member)
  }
}

pub fn Pool.extent(self, spans: [Span]) -> Extent {
  claim every counts: List<Int> {
    if fits(counts, spans) { result.holds(@share(counts)) }
  }

  var extent = Extent.exactly(@known)
  for member in @open { extent = extent.join(@operator, member.extent(spans)) }
  extent
}

pub fn Member.extent(self, spans: [Span]) -> Extent {
  claim every counts: List<Int> {
    if fits(counts, spans) { result.holds(@share(counts)) }
  }

  match self {
    :tested(filter, term) => match filter.estimate(spans) {
      some(true) => :always(term.range(spans))
      some(false) => :nothing
      none => :sometimes(term.range(spans))
    }
    :listed(lookup) => lookup.extent_within(spans)
  }
}

pub fn Pool.height(self, spans: [Span]) -> Height {
  claim every counts: List<Int> {
    if fits(counts, spans) { result.covers(@share(counts).total(@operator)) }
  }

  // If none passes, the total is 0 or 1, or has no value.
  var height = Height.up_to(1).union(@known.height())
  for member in @open {
    next = member.height(spans)
    height = height.combine(@operator, next).union(height).union(next)
  }

  height
}

fn Member.height(self, spans: [Span]) -> Height {
  claim every counts: List<Int> {
    if fits(counts, spans) { @share(counts).is_under(result) }
  }

  match self {
    :tested(_, term) => term.height(spans)
    :listed(lookup) => lookup.height
  }
}
