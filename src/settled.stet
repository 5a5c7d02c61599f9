// What it means for the known counts to settle a condition, which is what rule 4 is about. None of
// this is built.
//
// Say that each offline station pushes a comparison only one way. Then there are two extreme cases,
// each with some stations empty and the rest full. If they agree, the comparison is settled.
import ./formula { Comparison, gains }
import ./meaning { compares, value }
import ./range { is_nonnegative, keeps_sign }
import ./ratio { Ratio }
import ./reach { in_reach }
import ./snapshot { Snapshot }
import ./syntax { Condition, Number }

pub spec fn is_settled(answer: Bool, condition: Condition, here: Size, snapshot: Snapshot) -> Bool {
  match condition {
    :compared(left, comparison, right) => any from: List<Int> {
      any to: List<Int> {
        is_settled_between(from, to, answer, left, comparison, right, here, snapshot)
      }
    }
    :negated(inner) => is_settled(not answer, inner, here, snapshot)
    :all_of(parts) if answer => every part in parts { is_settled(true, part, here, snapshot) }
    :all_of(parts) => any part in parts { is_settled(false, part, here, snapshot) }
    :any_of(parts) if answer => any part in parts { is_settled(true, part, here, snapshot) }
    :any_of(parts) => every part in parts { is_settled(false, part, here, snapshot) }
  }
}

pub spec fn is_settled_between(
  from: [Int],
  to: [Int],
  answer: Bool,
  left: Number,
  comparison: Comparison,
  right: Number,
  here: Size,
  snapshot: Snapshot,
) -> Bool {
  opaque

  claim if result { snapshot.are_opposite(from, to) }

  at_from = (value(left, here, snapshot, from), value(right, here, snapshot, from))
  at_to = (value(left, here, snapshot, to), value(right, here, snapshot, to))
  snapshot.are_opposite(from, to)
    and rises(left, here, snapshot, from, to)
    and rises(right, here, snapshot, to, from)
    and extremes_give(answer, comparison, at_from, at_to)
}

// A comparison's left side and its right side.
pub type Sides = (Ratio?, Ratio?)

// For `==` and `!=`, the two cases could agree and still have a tie between them.
pub spec fn extremes_give(answer: Bool, comparison: Comparison, from: Sides, to: Sides) -> Bool {
  compares(from.0, comparison, from.1) == answer
    and compares(to.0, comparison, to.1) == answer
    and not (compares(from.0, :less, from.1) and compares(to.0, :greater, to.1))
}

// Whether every count that the number mentions pushes it up, or leaves it alone, on the way from
// one list of counts to the other. No factor may be negative, no divisor may reach zero, and there
// may be no filter.
pub spec fn rises(number: Number, here: Size, snapshot: Snapshot, from: [Int], to: [Int]) -> Bool {
  match number {
    :literal(_) | :reading(:capacity, _) => true
    :reading(:bikes, station) => gains(station else here, from, to)
    :reading(:docks, station) => gains(station else here, to, from)
    :negative(inner) => rises(inner, here, snapshot, to, from)
    :reciprocal(inner) => rises(inner, here, snapshot, to, from)
      and keeps_sign(value(inner, here, snapshot, from), value(inner, here, snapshot, to))
    :sum(parts) => every part in parts { rises(part, here, snapshot, from, to) }
    :product(parts) => every part in parts {
      rises(part, here, snapshot, from, to) and is_nonnegative(value(part, here, snapshot, from))
    }
    :nearby(aggregate, inner, meters) => {
      neighbors = in_reach(snapshot, here, meters)
      (aggregate is :sum or neighbors.size > 0)
        and every neighbor in neighbors { rises(inner, neighbor, snapshot, from, to) }
    }
    :filtered(_, _, _, _) => false
  }
}
