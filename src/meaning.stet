// What a condition means as the dispatcher wrote it, once every station's count is given. This is
// the language that README.md describes, and the claims are stated in it. None of it is built.
import ./algebra { fold }
import ./formula { Comparison }
import ./range
import ./ratio { Ratio }
import ./reach { in_reach }
import ./snapshot { Snapshot }
import ./syntax { Aggregate, Condition, Number }

// `here` is the station that's being looked at.
pub spec fn holds(condition: Condition, here: Size, snapshot: Snapshot, counts: [Int]) -> Bool {
  match condition {
    :compared(left, comparison, right) => compares(
      value(left, here, snapshot, counts),
      comparison,
      value(right, here, snapshot, counts),
    )
    :negated(inner) => not holds(inner, here, snapshot, counts)
    :all_of(parts) => every part in parts { holds(part, here, snapshot, counts) }
    :any_of(parts) => any part in parts { holds(part, here, snapshot, counts) }
  }
}

// Every comparison with no value is false.
pub spec fn compares(left: Ratio?, comparison: Comparison, right: Ratio?) -> Bool {
  x = left else return false
  y = right else return false
  match comparison {
    :less => not y.at_most(x)
    :at_most => x.at_most(y)
    :equal => x == y
    :unequal => x != y
    :at_least => y.at_most(x)
    :greater => not x.at_most(y)
  }
}

pub spec fn value(number: Number, here: Size, snapshot: Snapshot, counts: [Int]) -> Ratio? {
  match number {
    :literal(fraction) => fraction.exact()
    :reading(reading, station) => {
      bikes = try counts.get(station else here)
      capacity = (try snapshot.stations.get(station else here)).capacity
      match reading {
        :bikes => ratio.whole(bikes)
        :docks => ratio.whole(capacity - bikes)
        :capacity => ratio.whole(capacity)
      }
    }
    :negative(inner) => algebra.negate(value(inner, here, snapshot, counts))
    :reciprocal(inner) => range.reciprocal_of(value(inner, here, snapshot, counts))
    :sum(parts) => fold(:plus, parts.map(part => value(part, here, snapshot, counts)))
    :product(parts) => fold(:times, parts.map(part => value(part, here, snapshot, counts)))
    :nearby(aggregate, inner, meters) =>
      aggregated(aggregate, values_at(inner, in_reach(snapshot, here, meters), snapshot, counts))
    :filtered(aggregate, inner, meters, filter) => aggregated(
      aggregate,
      values_where(inner, filter, in_reach(snapshot, here, meters), snapshot, counts),
    )
  }
}

pub spec fn aggregated(aggregate: Aggregate, values: [Ratio?]) -> Ratio? {
  match aggregate {
    :sum => fold(:plus, values)
    :min => fold(:lesser, values)
    :max => fold(:greater, values)
    :avg => algebra.mean(values)
  }
}

pub spec fn values_at(
  number: Number,
  stations: [Size],
  snapshot: Snapshot,
  counts: [Int],
) -> [Ratio?] {
  claim result.size == stations.size
  claim every i, station in stations { result[i] == value(number, station, snapshot, counts) }

  if stations.size == 0 { return [] }
  last = stations.size - 1
  values_at(number, stations[..last], snapshot, counts)
    + [value(number, stations[last], snapshot, counts)]
}

// The number at each of the stations that pass the filter.
pub spec fn values_where(
  number: Number,
  filter: Condition,
  stations: [Size],
  snapshot: Snapshot,
  counts: [Int],
) -> [Ratio?] {
  claim (result.size > 0) == any station in stations { holds(filter, station, snapshot, counts) }
  claim every given in result {
    any station in stations {
      holds(filter, station, snapshot, counts) and given == value(number, station, snapshot, counts)
    }
  }

  last = stations.last() else return []
  earlier = values_where(number, filter, stations[..stations.size - 1], snapshot, counts)
  if holds(filter, last, snapshot, counts) {
    earlier + [value(number, last, snapshot, counts)]
  } else {
    earlier
  }
}

pub proof fn as_many_pass(
  number: Number,
  other: Number,
  filter: Condition,
  stations: [Size],
  snapshot: Snapshot,
  counts: [Int],
) {
  decreases stations.size
  claim values_where(number, filter, stations, snapshot, counts).size
    == values_where(other, filter, stations, snapshot, counts).size

  if stations.size > 0 {
    as_many_pass(number, other, filter, stations[..stations.size - 1], snapshot, counts)
  }
}
