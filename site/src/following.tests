import ./helpers { advance_to, at_chain }
import ./numbers { point }
import ./scene/compartment { Compartment }

const castle = Plot { column: 3, row: 0 }

fn on_line_22(plot: Plot) -> Landmark { landmark_in(Country(22), plot) else panic("it's empty") }

test "she changes sides only when it's more than 10° over the line, ahead or behind" {
  angles = [0.0, -10.0, -10.1, 9.0, 10.1, 179.0, -170.0, -169.9, 170.0, 169.9]
  var side = Side.left, taken = ""
  for angle in angles {
    side = side_to_take(side, Bearing { angle, distance: 900.0 })
    taken.add(side.name[..1])
  }

  expect taken == "llrrlllrrl"
}

test "any landmark, near or far, is midway across the window unless she can lean no further" {
  set_time_limit(120s)
  var journey = Journey(each(1, 22)), midway = 0, beyond = 0
  for step in 0..80 {
    journey.advance(7.0)
    if journey.is_underground() { continue }
    from = journey.vantage()
    for landmark in journey.atlas.landmarks() {
      bearing = Bearing(from, landmark)
      gaze = gaze_at(landmark, journey, side_to_take(Side.all[step % 2], bearing), 3.0)
      camera = gaze.outdoors(pixel(1280.0, 700.0), from.place, from.way)
      spot = camera.project(landmark.foot(journey.route.country)) else panic("it's behind her")
      if gaze.turn.abs() < widest_turn {
        expect (spot.x - 640.0).abs() < 0.5
        midway += 1
      } else {
        // She's leaning toward the end of the train that it's at.
        expect bearing.angle.abs() <= 10.0 or bearing.angle.abs() >= 170.0
        expect (camera.forward.dot(from.way) > 0.0) == (bearing.angle.abs() < 90.0)
        beyond += 1
      }
    }
  }

  expect midway > 1000 and beyond > 50
}

test "looking closer at a high peak or a near spire doesn't lose it over the top of the window" {
  set_time_limit(120s)
  var journey = Journey(1), tilted = 0
  screen = pixel(800.0, 300.0)
  for _ in 0..60 {
    journey.advance(9.0)
    if journey.is_underground() { continue }
    from = journey.vantage()
    for landmark in journey.atlas.landmarks() {
      gaze = gaze_at(landmark, journey, Bearing(from, landmark).side(), 3.0)
      middle = landmark.foot(journey.route.country) + point(0.0, 0.0, stature(landmark.kind) / 2.0)
      spot = gaze.outdoors(screen, from.place, from.way).project(middle) else panic("it's behind")
      expect Compartment(gaze, screen, 0.0).is_window_at(spot) and 0.0 < spot.y < screen.y
      if gaze.tilt > 0.05 { tilted += 1 }
    }
  }

  expect tilted > 50
}

test "on line 22 she sits back in the tunnel at chain 500, and leans out to look back at 600" {
  var journey = at_chain(22, 500.0)
  expect gaze_at(on_line_22(castle), journey, :left, 1.0) == Gaze { side: :left }
  advance_to(edit journey, 600.0)
  (from, gaze) = (journey.vantage(), gaze_at(on_line_22(castle), journey, :left, 1.0))
  expect gaze.indoors(pixel(1.0, 1.0)).eye.y > 0.0
  expect gaze.outdoors(pixel(1.0, 1.0), from.place, from.way).forward.dot(from.way) < -0.9
}
