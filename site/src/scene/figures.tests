import ../gaze { Gaze, Side }
import ../journey { Journey }
import ../land/landmarks { Kind, town }
import ./inspection { screen }
import ./picture { Picture }
import ./scenery { Scenery }

fn count_facets(picture: Picture, is_wanted: fn([Pixel]) -> Bool) -> Int {
  picture.parts.count(part => part.shape is :facet(outline, _) and is_wanted(outline))
}

fn has_tip_at(picture: Picture, spot: Pixel) -> Bool {
  count_facets(picture, outline => outline.any(corner => (corner - spot).length() < 0.001)) > 0
}

// Each kind has its own height, so the tip of a roof tells what's painted as well as where.
fn is_painted(picture: Picture, figure: Figure) -> Bool {
  match figure.landmark.kind {
    :town | :village | :castle | :lighthouse => has_tip_at(picture, figure.top)
    // Its sails reach above its cap.
    :windmill => has_tip_at(picture, figure.foot.mix(figure.top, 20.5 / 30.0))
    :peak => has_tip_at(picture, figure.top)
    :stones => {
      reach = 3.0 * (figure.foot.y - figure.top.y)
      count_facets(picture, outline => outline.all(it => (it - figure.foot).length() < reach)) >= 11
    }
  }
}

test "from every angle, a landmark of each kind is painted under its ring" {
  set_time_limit(120s)
  var journey = Journey(22), scenery = Scenery(), kinds = Set<Kind>()
  for step in 0..100 {
    gaze = Gaze { side: Side.all[step % 2], turn: F64(step % 7 - 3) * 0.45 }
    picture = scenery.compose(journey, gaze, screen, :miles)
    for sight in picture.sights { kinds.add(sight.figure.landmark.kind) }
    expect picture.sights.filter(sight => not is_painted(picture, sight.figure)) == []
    journey.advance(15.0)
  }

  expect kinds.size == Kind.all.size
}

test "from every angle, a landmark is drawn on its true bearing and under its one name" {
  set_time_limit(120s)
  var journey = Journey(1), scenery = Scenery()
  var first_seen = Map<Text, (Int, Int)>(), sightings = 0
  for step in 0..120 {
    journey.advance(5.0)
    gaze = Gaze { side: Side.all[step % 2], turn: F64(step % 7 - 3) * 0.45 }
    picture = scenery.compose(journey, gaze, screen, :miles)
    (eye, forward) = (picture.camera.eye, picture.camera.forward)
    for sight in picture.sights {
      place = (sight.figure.landmark.x, sight.figure.landmark.y)
      expect first_seen.get_or_insert(sight.figure.landmark.name, place) == place
      bearing = (F64(place.1) - eye.y).atan2(F64(place.0) - eye.x)
      to_the_right = (forward.y.atan2(forward.x) - bearing).tan() * picture.camera.focal
      expect (sight.figure.top.x - 600.0 - to_the_right).abs() < 0.01
      sightings += 1
    }
  }

  expect first_seen.size > 15 and sightings > 4 * first_seen.size
}
