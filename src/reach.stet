// Finds a station's neighbors, which are the other stations within some distance of it.
import ./snapshot { Snapshot }

// They come in the snapshot's order.
pub fn neighbors(snapshot: Snapshot, center: Size, meters: F64) -> List<Size> {
  claim result == in_reach(snapshot, center, meters)

  here = snapshot.stations[center].place
  var found = List<Size>()
  for index, station in snapshot.stations {
    if index != center and here.is_within(meters, station.place) { found.push(index) }
  }

  found
}

// The neighbors, as the claims have them.
pub spec fn in_reach(snapshot: Snapshot, center: Size, meters: F64) -> [Size] {
  opaque
  in_reach_before(snapshot, snapshot.stations.size, center, meters)
}

spec fn in_reach_before(snapshot: Snapshot, end: Int, center: Size, meters: F64) -> [Size] {
  decreases end

  here = snapshot.stations.get(center) else return []
  last = snapshot.stations.get(end - 1) else return []
  earlier = in_reach_before(snapshot, end - 1, center, meters)
  if end - 1 != center and here.place.is_within(meters, last.place) {
    earlier + [Size(end - 1)]
  } else {
    earlier
  }
}
