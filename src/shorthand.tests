// Short ways for tests to write formulas.
import ./formula { Comparison, Formula, Span, Term }
import ./fraction { Fraction }
import ./mean { Mean }
import ./pool { Member, Pool }
import ./range { Operator }

pub fn number(value: Int) -> Term { :constant(Fraction.whole(value)) }
pub fn plus(left: Term, right: Term) -> Term { :combined(:plus, left, right) }
pub fn times(left: Term, right: Term) -> Term { :combined(:times, left, right) }

pub fn compare(term: Term, comparison: Comparison, limit: Int) -> Formula {
  :compared(comparison, plus(term, number(-limit)))
}

pub fn offline(capacities: [Int]) -> List<Span> {
  capacities.map(capacity => Span { low: 0, high: capacity })
}

pub fn pool_of(operator: Operator, members: [Member], spans: [Span]) -> Term {
  var pool = Pool { operator }
  for member in members { pool.add(member, spans) }
  :filtered(pool)
}

pub fn mean_of(members: [Member], spans: [Span]) -> Term {
  :filtered(pool) = pool_of(:plus, members, spans) else panic("it's a pool")
  :average(Mean { pool })
}
