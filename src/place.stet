// Places on the Earth, and the distances between them.

pub type Latitude = F64 where -90.0 <= it <= 90.0
pub type Longitude = F64 where -180.0 <= it <= 180.0
pub data Place { latitude: Latitude, longitude: Longitude }

const earth_radius_meters = 6_371_008.8  // The mean radius.

pub fn Place.is_within(self, meters: F64, other: Place) -> Bool {
  // Latitude alone rules out most places cheaply. The extra meter keeps rounding out of it.
  north_south = (@latitude - other.latitude).abs().to_radians() * earth_radius_meters
  north_south <= meters + 1.0 and @meters_to(other) <= meters
}

// The great-circle distance, by the haversine formula.
fn Place.meters_to(self, other: Place) -> F64 {
  narrowing = @latitude.to_radians().cos() * other.latitude.to_radians().cos()
  angle =
    haversine(@latitude - other.latitude) + narrowing * haversine(@longitude - other.longitude)

  // Rounding can take that just past 1 for places on opposite sides of the Earth.
  2.0 * earth_radius_meters * min(angle, 1.0).sqrt().asin()
}

fn haversine(degrees: F64) -> F64 { (degrees.to_radians() / 2.0).sin().powi(2) }
