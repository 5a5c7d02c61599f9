import random
import ./draw
import ./model
import ./snapshot_file { read }

const header = "name,latitude,longitude,capacity,bikes\n"

test "neighbors are the other stations in reach" {
  snapshot = read(header + "A,0,0,1,1\nB,0,0,1,1\nC,0.001,0,1,1\nD,0,0.002,1,1\n")
  expect neighbors(snapshot, 0, 0.0) == [1]
  expect neighbors(snapshot, 0, 112.0) == [1, 2]
  expect neighbors(snapshot, 3, 223.0) == [0, 1]
}

test "neighbors are found in every direction, anywhere on Earth" (seed: u64) {
  var rng = random.new(seed)
  city = draw.random_places(edit rng, 16)
  stations = read(model.city_file(city))
  for here, center in city {
    meters = F64(draw.random_radius(edit rng))
    found = neighbors(stations, here, meters)
    for other, dock in city {
      expect found.has(other) == (other != here and dock.meters_to(center) <= meters)
    }
  }
}
