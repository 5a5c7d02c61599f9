import random
import ./draw
import ./model
import ./snapshot_file { read }

const header = "name,latitude,longitude,capacity,bikes\n"

test "an offline station spans its whole capacity" {
  snapshot = read(header + "A,0,0,10,4\nB,0,0,15,offline\n")
  expect snapshot.spans() == [Span { low: 4, high: 4 }, Span { low: 0, high: 15 }]
}

test "neighbors are the other stations in reach" {
  snapshot = read(header + "A,0,0,1,1\nB,0,0,1,1\nC,0.001,0,1,1\nD,0,0.002,1,1\n")
  expect snapshot.neighbors(0, 0.0) == [1]
  expect snapshot.neighbors(0, 112.0) == [1, 2]
  expect snapshot.neighbors(3, 223.0) == [0, 1]
}

test "neighbors are found in every direction, anywhere on Earth" (seed: u64) {
  var rng = random.new(seed)
  city = draw.random_places(edit rng, 16)
  stations = read(model.city_file(city))
  for here, center in city {
    meters = F64(draw.random_radius(edit rng))
    found = stations.neighbors(here, meters)
    for other, dock in city {
      expect found.has(other) == (other != here and dock.meters_to(center) <= meters)
    }
  }
}
