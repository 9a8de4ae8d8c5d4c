const facing_north = Camera {
  eye: point(0.0, 0.0, 2.0),
  forward: point(0.0, 1.0, 0.0),
  focal: 100.0,
  width: 200.0,
  height: 100.0,
  horizon: 50.0,
}

expect facing_north.project(point(5.0, 10.0, 4.0)) == pixel(150.0, 30.0)
expect facing_north.project(point(0.0, -10.0, 4.0)) is none
expect facing_north.may_see(point(12.0, 10.0, 0.0), 2.0)
expect not facing_north.may_see(point(30.0, 10.0, 0.0), 2.0)

test "near things move a thousand times as fast as those that are a thousand times as far" {
  moved = Camera { ..facing_north, eye: point(1.0, 0.0, 2.0) }
  expect moved.project(point(0.0, 5.0, 2.0)) == pixel(80.0, 50.0)
  expect moved.project(point(0.0, 5000.0, 2.0)) == pixel(99.98, 50.0)
}

test "a triangle with a corner behind the camera is cut to four corners" {
  outline =
    facing_north.outline([point(-1.0, 10.0, 0.0), point(1.0, 10.0, 0.0), point(0.0, -10.0, 0.0)])
  expect outline.size == 4 and outline.all(corner => corner.y >= 70.0)
}
