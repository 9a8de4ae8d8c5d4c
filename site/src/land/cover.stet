// What grows on the ground, which follows from its height and its slope.
import ../numbers { Point }
import ./country { Country }

pub type Cover = shore | farm | meadow | wood | moor | rock | snow

pub fn cover_at(country: Country, place: Point, slope: F64) -> Cover {
  if place.z < 1.0 { return :shore }
  growth = country.noise(:woods, place.x, place.y, 900.4)
    + 0.4 * country.noise(:woods, place.x, place.y, 310.8)
  altitude = place.z - 260.0 * growth
  if altitude > 900.0 and slope < 1.15 { return :snow }
  if altitude > 560.0 or slope > 0.62 { return :rock }
  if growth + min(slope, 0.3) > 0.3 { return :wood }
  if altitude > 260.0 { return :moor }
  if slope < 0.17 and place.z > 5.0 { :farm } else { :meadow }
}

test "summits are white, cliffs are bare, and only gentle ground is farmed" (x: i16, y: i16) {
  at = Point { x: F64(x), y: F64(y), z: 40.0 }
  expect cover_at(Country(1), Point { ..at, z: 1400.0 }, 0.3) == :snow
  expect cover_at(Country(1), at, 0.9) == :rock
  expect cover_at(Country(1), at, 0.3) is :wood | :meadow
  expect cover_at(Country(1), at, 0.0) is :wood | :farm
}
