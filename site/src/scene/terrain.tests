import ../journey { Journey }
import ./detail { least_detail }

fn drawn_height(terrain: Terrain, x: F64, y: F64) -> F64 {
  terrain.height_at(x, y) else panic("the ground has a hole")
}

test "the ground that's drawn beside the train is the ground that was surveyed" {
  journey = Journey(each(1, 2))
  eye = journey.place()
  var terrain = Terrain()
  terrain.center_on(journey.route, eye)
  for step in -4..=4 {
    (x, y) = (F64(floor(eye.x / 8.0) * 8), F64((floor(eye.y / 8.0) + step) * 8))
    expect (drawn_height(terrain, x, y) - finished_height(journey.route, x, y)).abs() < 0.001
  }
}

test "tiles of different sizes meet without a crack" {
  journey = Journey(1)
  eye = journey.place()
  var terrain = Terrain()
  terrain.center_on(journey.route, eye)
  terrain.center_on(journey.route, eye, detail: each(full_detail, least_detail))
  for step in 0..1400 {
    y = F64((floor(eye.y / 8.0) + step) * 8)
    south = drawn_height(terrain, eye.x + 3.0, y - 0.001)
    expect (south - drawn_height(terrain, eye.x + 3.0, y + 0.001)).abs() < 0.02
  }
}

test "a hillside doesn't jump as the train comes toward it" {
  journey = Journey(1)
  spot = journey.place() + point(1300.0, 37.0, 0.0)
  var terrain = Terrain(), heights = List<F64>()
  for step in 0..320 {
    eye = journey.place() + point(F64(step) * 4.0, 0.0, 0.0)
    terrain.center_on(journey.route, eye)
    heights.push(drawn_height(terrain, spot.x, spot.y))
  }

  for i in 1..heights.size { expect (heights[i] - heights[i - 1]).abs() < 0.15 }
}
