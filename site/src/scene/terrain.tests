import ../journey { Journey }

// The height of the ground as it's drawn.
fn drawn_height(tiles: [Tile], eye: Point, x: F64, y: F64) -> F64 {
  tile =
    tiles.first_where(it => gap(it.center, it.size, point(x, y, 0.0)) == 0.0) else panic("a hole")
  if tile.quarters.is_empty() {
    height_on(tile.surface(eye), x, y)
  } else {
    drawn_height(tile.quarters, eye, x, y)
  }
}

test "the ground that's drawn beside the train is the ground that was surveyed" {
  journey = Journey(each(1, 2))
  eye = journey.place()
  var terrain = Terrain()
  terrain.center_on(journey.route, eye)
  for step in -4..=4 {
    (x, y) = (F64(floor(eye.x / 8.0) * 8), F64((floor(eye.y / 8.0) + step) * 8))
    expect (drawn_height(terrain.tiles, eye, x, y) - finished_height(journey.route, x, y)).abs()
      < 0.001
  }
}

test "tiles of different sizes meet without a crack" {
  journey = Journey(1)
  eye = journey.place()
  var terrain = Terrain()
  terrain.center_on(journey.route, eye)
  for step in 0..1400 {
    y = F64((floor(eye.y / 8.0) + step) * 8)
    south = drawn_height(terrain.tiles, eye, eye.x + 3.0, y - 0.001)
    expect (south - drawn_height(terrain.tiles, eye, eye.x + 3.0, y + 0.001)).abs() < 0.02
  }
}

test "a hillside doesn't jump as the train comes toward it" {
  journey = Journey(1)
  spot = journey.place() + point(1300.0, 37.0, 0.0)
  var terrain = Terrain(), heights = List<F64>()
  for step in 0..320 {
    eye = journey.place() + point(F64(step) * 4.0, 0.0, 0.0)
    terrain.center_on(journey.route, eye)
    heights.push(drawn_height(terrain.tiles, eye, spot.x, spot.y))
  }

  for i in 1..heights.size { expect (heights[i] - heights[i - 1]).abs() < 0.15 }
}
