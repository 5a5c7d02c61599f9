// Triggers as the dispatcher wrote them. A station is its position in the snapshot.
import ./formula { Comparison }
import ./fraction { Fraction }

// `station` is none for a trigger that applies at every station.
pub data Trigger { name: Text, station: Size?, condition: Condition }

pub type Condition =
  | compared(Number, Comparison, Number)
  | negated(Condition)
  | all_of(List<Condition>)
  | any_of(List<Condition>)

// A run of operators is one list, so that a long one doesn't make a deep tree.
pub type Number =
  | literal(Fraction)
  | reading(Reading, station: Size?)  // With no station, it's of the one being looked at.
  | negative(Number)
  | reciprocal(Number)
  | sum(List<Number>)
  | product(List<Number>)
  | nearby(Aggregate, Number, meters: F64)
  | filtered(Aggregate, Number, meters: F64, filter: Condition)

pub type Reading = bikes | docks | capacity
pub type Aggregate = sum | min | max | avg
