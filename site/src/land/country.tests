// Heights every 100 meters for 100 kilometers.
fn heights_along(country: Country, y: F64) -> List<F64> {
  List.filled_by(1000, i => country.height(F64(i) * 100.0, y))
}

test "the vale is mostly dry land, with some water and some hills" {
  heights = heights_along(Country(each(1, 2, 77, 9999)), 0.0)
  expect 20 < heights.count(height => height < 0.0) < 400
  expect heights.any(height => height > 70.0)
}

test "there are mountains on both sides of the vale" {
  heights = heights_along(Country(each(1, 2, 77)), each(-11_000.0, 11_000.0))
  expect heights.any(height => height > 1200.0)
}

test "each line has its own country" {
  expect heights_along(Country(1), 0.0) != heights_along(Country(2), 0.0)
}

test "the ground has no steps, however far east it is" (number: LineNumber, east: u32, north: i16) {
  country = Country(number)
  (x, y) = (F64(east), F64(north))
  expect (country.height(x, y) - country.height(x + 1.0, y)).abs() < 4.0
}
