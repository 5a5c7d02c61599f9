fn at(latitude: Latitude, longitude: Longitude) -> Place { Place { latitude, longitude } }

fn is_about(a: Place, b: Place, meters: F64) -> Bool {
  a.is_within(meters + 1.0, b) and not a.is_within(meters - 1.0, b)
}

test "known distances" {
  expect is_about(at(0.0, 0.0), at(1.0, 0.0), 111_195.0)
  expect is_about(at(60.0, 10.0), at(60.0, 10.01), 556.0)
  expect is_about(at(0.0, 179.999), at(0.0, -179.999), 222.0)
  expect is_about(at(89.999, 0.0), at(89.999, 180.0), 222.0)
  expect is_about(at(12.0, 30.0), at(-12.0, -150.0), 20_015_114.0)
}

test "a place is no distance from itself" (place: Place) { expect place.is_within(0.0, place) }

test "the shortcut by latitude leaves nobody out, either way round" (a: Place, b: Place) {
  expect b.is_within(a.meters_to(b), a)
}
