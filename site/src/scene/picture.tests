import ../gaze { Side }
import ../helpers { is_deep_in, ridden_until }
import ./camera { pixel }

const screen = pixel(1200.0, 700.0)

test "from every angle, a landmark is drawn on its true bearing and under its one name" {
  var journey = Journey(1), scenery = Scenery()
  var first_seen = Map<Text, (Int, Int)>(), sightings = 0
  for step in 0..120 {
    journey.advance(5.0)
    gaze = Gaze { side: Side.all[step % 2], turn: F64(step % 7 - 3) * 0.45 }
    picture = scenery.compose(journey, gaze, screen)
    (eye, forward) = (picture.camera.eye, picture.camera.forward)
    for sight in picture.sights {
      place = (sight.landmark.x, sight.landmark.y)
      expect first_seen.get_or_insert(sight.landmark.name, place) == place
      bearing = (F64(place.1) - eye.y).atan2(F64(place.0) - eye.x)
      to_the_right = (forward.y.atan2(forward.x) - bearing).tan() * picture.camera.focal
      expect (sight.top.x - 600.0 - to_the_right).abs() < 0.01
      sightings += 1
    }
  }

  expect first_seen.size > 15 and sightings > 4 * first_seen.size
}

test "nothing of the country is seen from the middle of a tunnel" {
  journey = ridden_until(Journey(1), it => is_deep_in(it, :tunnel))
  var scenery = Scenery()
  picture = scenery.compose(journey, Gaze { side: each(Side.all) }, screen)
  expect picture.sights.is_empty() and picture.shapes[0] is :surround([], _)
}
