import ../numbers { point }
import ./landmarks { Kind, town }

fn landmarks_near(country: Country, x: F64) -> List<Landmark> {
  var atlas = Atlas(country)
  atlas.center_on(point(x, 0.0, 0.0))
  atlas.landmarks()
}

test "a landmark is the same after the atlas has been far away and forgotten it" {
  var atlas = Atlas(Country(1))
  atlas.center_on(point(0.0, 0.0, 0.0))
  first = atlas.landmarks()
  atlas.center_on(point(90_000.0, 0.0, 0.0))
  expect first.size > 20 and not atlas.landmarks().any(landmark => first.has(landmark))
  atlas.center_on(point(0.0, 0.0, 0.0))
  expect atlas.landmarks() == first
}

test "every kind of landmark turns up, on the ground that suits it" {
  country = Country(each(1, 2, 77))
  found = [0.0, 26_000.0, 52_000.0, 78_000.0].flat_map(x => landmarks_near(country, x))
  for kind in Kind.all { expect found.any(landmark => landmark.kind == kind) }
  for landmark in found {
    height = landmark.foot(country).z
    expect match landmark.kind {
      :peak => height > 450.0
      :castle | :stones => height > 75.0
      :lighthouse => 0.0 < height < 12.0
      :town | :village | :windmill => height > 5.0
    }
  }
}

test "towns are numbered from west to east, on alternate sides of the vale" (number: i16) {
  (this, next) = (town(Country(3), number), town(Country(3), Int(number) + 1))
  expect this.kind == :town and next.x - this.x >= 2600 and (this.y < 0) != (next.y < 0)
}
