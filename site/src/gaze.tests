import ./scene/camera { pixel }

fn eastbound(gaze: Gaze) -> Camera {
  gaze.outdoors(pixel(800.0, 600.0), point(0.0, 0.0, 0.0), point(1.0, 0.0, 0.0))
}

test "on an eastbound train, the left window faces north and the right one south" {
  expect eastbound(Gaze { side: :left }).forward.y == 1.0
  expect eastbound(Gaze { side: :right }).forward.y == -1.0
}

test "turning right looks toward the engine on the left side, and away from it on the right" {
  expect eastbound(Gaze { side: :left, turn: 1.0 }).forward.x > 0.8
  expect eastbound(Gaze { side: :right, turn: 1.0 }).forward.x < -0.8
}

test "her head turns only so far, and by then it's out of the window" {
  var gaze = Gaze { side: :left }
  expect eastbound(gaze).eye.y < half_carriage
  gaze.look(9.0, -9.0)
  expect gaze.turn == widest_turn and gaze.tilt == -steepest_tilt
  expect eastbound(gaze).eye.y > half_carriage
}

test "she can look three times closer, and no wider than she began" {
  (factor, zoom) = each((9.0, 3.0), (2.0, 2.0), (0.1, 1.0))
  var gaze = Gaze {}
  gaze.magnify(factor)
  expect gaze.zoom == zoom
}
