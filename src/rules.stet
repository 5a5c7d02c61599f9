// The rules in NOTES.md, for a condition as the dispatcher wrote it. `report.run` is proved to keep
// them in every outcome. None of this is built.
import ./algebra
import ./formula { Comparison }
import ./fraction { Fraction }
import ./meaning { holds, value }
import ./ratio
import ./reach { in_reach }
import ./settled { is_settled }
import ./snapshot { Snapshot }
import ./syntax { Aggregate, Condition, Number, Reading }
import ./verdict { Verdict }

pub spec fn are_kept(
  verdict: Verdict,
  condition: Condition,
  here: Size,
  snapshot: Snapshot,
) -> Bool {
  always_holds = is_always(true, condition, here, snapshot)
  never_holds = is_always(false, condition, here, snapshot)
  match verdict {
    :fired => always_holds  // Rule 1.
    :quiet => never_holds   // Rule 2.
    :uncertain(doubt) => (doubt.gave_up or not (always_holds or never_holds))
      and not is_settled(true, condition, here, snapshot)  // Rule 4.
      and not is_settled(false, condition, here, snapshot)
      and are_offline(doubt.stations, snapshot)  // Rule 5.
      and are_all_that_matter(doubt.stations, condition, here, snapshot)
  }
}

spec fn is_always(answer: Bool, condition: Condition, here: Size, snapshot: Snapshot) -> Bool {
  every counts: List<Int> {
    if snapshot.allows(counts) { holds(condition, here, snapshot, counts) == answer }
  }
}

spec fn are_offline(named: [Size], snapshot: Snapshot) -> Bool {
  named.size > 0 and every index in named {
    snapshot.stations.get(index) is some(station) and station.bikes is none
  }
}

// Once the named stations are counted, no other can change the answer.
spec fn are_all_that_matter(
  named: [Size],
  condition: Condition,
  here: Size,
  snapshot: Snapshot,
) -> Bool {
  every a: List<Int> {
    every b: List<Int> {
      if snapshot.allows(a)
          and snapshot.allows(b)
          and every index in named { a.get(index) == b.get(index) } {
        holds(condition, here, snapshot, a) == holds(condition, here, snapshot, b)
      }
    }
  }
}

// Rule 4 for the usual kind of trigger, such as `sum(bikes within 500m) < 10`. This doesn't rest on
// how `is_settled` is defined: if every possible count gives one answer, the result isn't
// uncertain.
pub proof fn a_limit_is_never_blocked(
  aggregate: Aggregate,
  reading: Reading,
  meters: F64,
  comparison: Comparison,
  limit: Fraction,
  here: Size,
  snapshot: Snapshot,
  verdict: Verdict,
) {
  total = Number.nearby(aggregate, :reading(reading, none), meters)
  condition = Condition.compared(total, comparison, :literal(limit))

  require comparison is not :equal | :unequal
  require aggregate is :sum or in_reach(snapshot, here, meters).size > 0
  require are_kept(verdict, condition, here, snapshot)

  claim if is_always(true, condition, here, snapshot)
      or is_always(false, condition, here, snapshot) {
    verdict is not :uncertain(_)
  }

  empty = snapshot.stations.map(station => Int(station.bikes else 0))
  full = snapshot.stations.map(station => Int(station.bikes else station.capacity))
  (from, to) = if reading is :docks { (full, empty) } else { (empty, full) }
  answer = holds(condition, here, snapshot, from)
  if holds(condition, here, snapshot, to) == answer {
    prove settled.is_settled_between(
      from,
      to,
      answer,
      total,
      comparison,
      :literal(limit),
      here,
      snapshot,
    )
  }
}

// Rule 7, from the dispatcher's side: whatever the number comes to at a neighbor that's left out,
// only one that passes can leave a filtered number without a value.
pub proof fn only_those_that_pass_can_spoil(
  aggregate: Aggregate,
  number: Number,
  meters: F64,
  filter: Condition,
  here: Size,
  snapshot: Snapshot,
  counts: [Int],
) {
  neighbors = in_reach(snapshot, here, meters)

  require every neighbor in neighbors {
    if holds(filter, neighbor, snapshot, counts) {
      value(number, neighbor, snapshot, counts) is not none
    }
  }

  claim (value(:filtered(aggregate, number, meters, filter), here, snapshot, counts) is not none)
    == (aggregate is :sum
      or any neighbor in neighbors { holds(filter, neighbor, snapshot, counts) })

  values = meaning.values_where(number, filter, neighbors, snapshot, counts)
  algebra.fold_has_value(:plus, values)

  // The same holds for a minimum and a maximum.
  algebra.fold_has_value(:lesser, values)
  algebra.fold_has_value(:greater, values)
}

// Rule 7 for an average: it's the total of just the neighbors that pass, shared among just those.
// So it's what a dispatcher would get from a sum and a count with the same radius and filter.
pub proof fn an_average_is_a_sum_over_a_count(
  number: Number,
  meters: F64,
  filter: Condition,
  one: Fraction,
  here: Size,
  snapshot: Snapshot,
  counts: [Int],
) {
  require one.exact() == ratio.whole(1)
  claim value(:filtered(:avg, number, meters, filter), here, snapshot, counts) == algebra.divide(
    value(:filtered(:sum, number, meters, filter), here, snapshot, counts),
    value(:filtered(:sum, :literal(one), meters, filter), here, snapshot, counts),
  )

  neighbors = in_reach(snapshot, here, meters)
  meaning.as_many_pass(number, :literal(one), filter, neighbors, snapshot, counts)
  algebra.sum_of_ones(meaning.values_where(:literal(one), filter, neighbors, snapshot, counts))
}
