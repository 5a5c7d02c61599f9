// Short ways for tests to write formulas and ranges.
import ./formula { Comparison, Formula, Span, Term }
import ./fraction { Fraction }
import ./mean { Mean }
import ./pool { Member, Pool }
import ./range { Operator, Range }

pub fn number(value: Int) -> Term { :constant(Fraction.whole(value)) }
pub fn plus(left: Term, right: Term) -> Term { :combined(:plus, left, right) }
pub fn times(left: Term, right: Term) -> Term { :combined(:times, left, right) }

pub fn compare(term: Term, comparison: Comparison, limit: Int) -> Formula {
  :compared(comparison, plus(term, number(-limit)))
}

pub fn offline(capacities: [Int]) -> List<Span> {
  capacities.map(capacity => Span { low: 0, high: capacity })
}

// One offline station of 12 docks, a filter that it always passes, and one that it may pass.
pub const one_offline: List<Span> = offline([12])
pub const always: Formula = compare(:bikes(0), :at_most, 12)
pub const maybe: Formula = compare(:bikes(0), :at_least, 10)

pub fn pool_of(operator: Operator, members: [Member], spans: [Span]) -> Term {
  var pool = Pool { operator }
  for member in members { pool.add(member, spans) }
  :filtered(pool)
}

pub fn mean_of(members: [Member], spans: [Span]) -> Term {
  :filtered(pool) = pool_of(:plus, members, spans) else panic("it's a pool")
  :average(Mean { pool })
}

pub fn from_to(low: Int, high: Int) -> Range { :between(Fraction.whole(low), Fraction.whole(high)) }

pub fn from_to_or_none(low: Int, high: Int) -> Range {
  :between_or_none(Fraction.whole(low), Fraction.whole(high))
}
