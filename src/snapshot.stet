// The stations at one moment, and the counts that they may have.
import ./formula { Span }
import ./place { Place }

pub type Count = Int where it >= 0

// `bikes` is none while the station is offline.
pub data Station { name: Text, place: Place, capacity: Count, bikes: Count? }
  where (bikes else 0) <= capacity

pub type Snapshot { pub readonly stations: List<Station>, by_name: Map<Text, Size> }

pub fn Snapshot.new() -> Snapshot { Snapshot { stations: [], by_name: Map() } }

pub fn Snapshot.add(edit self, take station: Station) {
  require @find(station.name) is none

  @by_name[station.name] = @stations.size
  @stations.push(station)
}

pub fn Snapshot.find(self, name: Str) -> Size? { @by_name.get(name) }

// The bikes that each station may hold.
pub fn Snapshot.spans(self) -> List<Span> {
  claim every counts: List<Int> { formula.fits(counts, result) == @allows(counts) }
  claim @has_spans(result)

  @stations.map(station => match station.bikes {
    some(bikes) => Span { low: bikes, high: bikes }
    none => Span { low: 0, high: station.capacity }
  })
}

pub spec fn Snapshot.has_spans(self, spans: [Span]) -> Bool {
  spans.size == @stations.size and every i, station in @stations {
    spans[i].low == (station.bikes else 0)
      and spans[i].high == (station.bikes else station.capacity)
  }
}

// An offline station could hold anything from zero bikes to its capacity.
pub spec fn Snapshot.allows(self, counts: [Int]) -> Bool {
  counts.size == @stations.size and every i, station in @stations {
    if station.bikes is some(bikes) {
      counts[i] == bikes
    } else {
      0 <= counts[i] <= station.capacity
    }
  }
}

// Whether each offline station is empty in one of these, and full in the other.
pub spec fn Snapshot.are_opposite(self, from: [Int], to: [Int]) -> Bool {
  @allows(from) and @allows(to) and every i, station in @stations {
    if station.bikes is none {
      min(from[i], to[i]) == 0 and max(from[i], to[i]) == station.capacity
    }
  }
}
