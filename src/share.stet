// What some neighbors give to a filtered sum, minimum or maximum. Those that are left out give
// nothing, which is different from giving a zero or a number with no value.
import ./algebra { fold }
import ./fraction { Fraction }
import ./height { Height }
import ./range { Operator, Range }
import ./ratio { Ratio }

pub type Share = nothing | no_value | number(Fraction)

// A share, as the claims have it.
pub spec type ExactShare = nothing | given(Ratio?)

pub spec fn Share.exact(self) -> ExactShare {
  match self {
    :nothing => :nothing
    :no_value => :given(none)
    :number(value) => :given(value.exact())
  }
}

// One neighbor's share.
pub spec fn of(passes: Bool, value: Ratio?) -> ExactShare {
  if passes { :given(value) } else { :nothing }
}

// The share of two groups of neighbors together.
pub spec fn ExactShare.join(self, operator: Operator, other: ExactShare) -> ExactShare {
  :given(x) = self else return other
  :given(y) = other else return self
  :given(operator.apply(x, y))
}

pub spec fn join_all(operator: Operator, first: ExactShare, rest: [ExactShare]) -> ExactShare {
  last = rest.last() else return first
  join_all(operator, first, rest[..rest.size - 1]).join(operator, last)
}

// What one neighbor's share adds to the number of those that pass.
pub spec fn ExactShare.count(self) -> Int {
  if self is :nothing { 0 } else { 1 }
}

pub spec fn count_given(shares: [ExactShare]) -> Int {
  claim 0 <= result <= shares.size

  last = shares.last() else return 0
  count_given(shares[..shares.size - 1]) + last.count()
}

// The number, if this is the share of all the neighbors.
pub spec fn ExactShare.total(self, operator: Operator) -> Ratio? {
  if self is :given(value) { value } else { fold(operator, []) }
}

pub proof fn join_swaps(operator: Operator, x: ExactShare, y: ExactShare, z: ExactShare) {
  claim x.join(operator, y).join(operator, z) == x.join(operator, z).join(operator, y)

  if x is :given(a) and y is :given(b) and z is :given(c) { algebra.swaps(operator, a, b, c) }
}

// A share can be joined before the rest or after them.
pub proof fn joins_early(
  operator: Operator,
  first: ExactShare,
  rest: [ExactShare],
  next: ExactShare,
) {
  decreases rest.size
  claim join_all(operator, first.join(operator, next), rest)
    == join_all(operator, first, rest).join(operator, next)

  if rest.last() is some(last) {
    earlier = rest[..rest.size - 1]
    joins_early(operator, first, earlier, next)
    join_swaps(operator, join_all(operator, first, earlier), next, last)
  }
}

pub fn Share.join(self, operator: Operator, other: Share) -> Share {
  claim result.exact() == @exact().join(operator, other.exact())

  if self is :nothing { return other }
  if other is :nothing { return self }
  :number(x) = self else return :no_value
  :number(y) = other else return :no_value
  :number(operator.calculate(x, y))
}

pub spec fn ExactShare.is_under(self, height: Height) -> Bool {
  if self is :given(value) { height.covers(value) }
}

pub fn Share.height(self) -> Height {
  claim @exact().is_under(result)

  if self is :number(value) { Height.of(value) } else { Height.up_to(0) }
}

// What's known about a share: whether it may be nothing, and its range if it isn't.
pub type Extent = nothing | sometimes(Range) | always(Range)

pub spec fn Extent.holds(self, share: ExactShare) -> Bool {
  match self {
    :nothing => share is :nothing
    :sometimes(values) => if share is :given(value) { values.holds(value) } else { true }
    :always(values) => share is :given(value) and values.holds(value)
  }
}

pub spec fn Extent.is_limited(self) -> Bool {
  self is not :sometimes(:anything) | :always(:anything)
}

pub fn Extent.exactly(share: Share) -> Extent {
  claim result.holds(share.exact())

  match share {
    :nothing => :nothing
    :no_value => :always(:no_value)
    :number(value) => :always(Range.exactly(value))
  }
}

// The share, if nothing is left to learn about it.
pub fn Extent.known(self) -> Share? {
  claim every share: ExactShare {
    if result is some(only) and @holds(share) { share == only.exact() }
  }

  match self {
    :nothing => :nothing
    :always(:no_value) => :no_value
    :always(:between(low, high)) if low == high => :number(low)
    :always(_) | :sometimes(_) => none
  }
}

pub fn Extent.join(self, operator: Operator, other: Extent) -> Extent {
  claim every x: ExactShare {
    every y: ExactShare {
      if @holds(x) and other.holds(y) { result.holds(x.join(operator, y)) }
    }
  }

  :sometimes(left) | :always(left) = self else return other
  :sometimes(right) | :always(right) = other else return self
  var values = left.combine(operator, right)
  if other is :sometimes(_) { values = values.union(left) }
  if self is :sometimes(_) { values = values.union(right) }
  if self is :sometimes(_) and other is :sometimes(_) {
    :sometimes(values)
  } else {
    :always(values)
  }
}

// The range of the number, if this is the extent of all the neighbors.
pub fn Extent.total(self, operator: Operator) -> Range {
  claim every share: ExactShare {
    if @holds(share) { result.holds(share.total(operator)) }
  }

  match self {
    :nothing => when_none_passes(operator)
    :sometimes(values) => values.union(when_none_passes(operator))
    :always(values) => values
  }
}

table when_none_passes(operator: Operator) -> Range {
  :plus               => Range.exactly(Fraction.whole(0))
  :times              => Range.exactly(Fraction.whole(1))
  :lesser or :greater => :no_value
}

// The narrowest extent that holds them all.
pub fn Extent.of(shares: [Share]) -> Extent {
  claim every share in shares { result.holds(share.exact()) }
  claim result.is_limited()

  var values: Range? = none
  for at, share in shares {
    invariant every earlier in shares[..at] {
      if earlier.exact() is :given(value) { values is some(so_far) and so_far.holds(value) }
    }

    :always(next) = Extent.exactly(share) else continue
    values = if values is some(before) { before.union(next) } else { next }
  }

  given = values else return :nothing
  if shares.has(:nothing) { :sometimes(given) } else { :always(given) }
}
