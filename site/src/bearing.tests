import ./gaze { Gaze }
import ./journey { Journey }
import ./land/country { Country }
import ./land/landmarks { Kind, landmark_in }
import ./land/plots { Plot }
import ./numbers { point }
import ./scene/camera { pixel }
import ./scene/scenery { Scenery }

fn first_of(kind: Kind) -> Landmark {
  plots = List.filled_by(150, i => Plot { column: i / 5, row: i % 5 })
  plots.filter_map(plot => landmark_in(Country(22), plot)).first_where(it => it.kind == kind)
    else panic("there's none")
}

// The bearing from a northbound train, of a landmark that's so many meters east and north of it.
fn bearing_of(landmark: Landmark, east: F64, north: F64) -> Bearing {
  place = point(F64(landmark.x) - east, F64(landmark.y) - north, 50.0)
  Bearing(Vantage { place, way: point(0.0, 1.0, 0.0) }, landmark)
}

test "a bearing counts from the train's heading, and not from the compass" {
  (east, north, angle, side) =
    each((-300.0, 400.0, 36.87, Side.left), (400.0, -300.0, -126.87, Side.right))
  bearing = bearing_of(first_of(:town), east, north)
  expect (bearing.angle - angle).abs() < 0.01 and bearing.side() == side
  expect bearing.distance == 500.0
}

test "a landmark is left behind only if it's both west of the train and too far to be drawn" {
  (kind, reach) = each((Kind.castle, 8500.0), (Kind.peak, 11_500.0))
  spots = [(-reach - 1.0, 0.0), (-1.0, reach + 1.0), (-reach, 0.0), (1.0, -reach - 1.0)]
  expect spots.map(((east, north)) => bearing_of(first_of(kind), east, north).is_left_behind)
    == [true, true, false, false]
}

test "a ring that she sees sitting back is on the side, and at the distance, that the diary gives" {
  set_time_limit(120s)
  var journey = Journey(each(1, 22)), scenery = Scenery(), rings = 0
  for step in 0..40 {
    journey.advance(11.0)
    side = Side.all[step % 2]
    for sight in scenery.compose(journey, Gaze { side }, pixel(1200.0, 700.0), :miles).sights {
      bearing = Bearing(journey.vantage(), sight.figure.landmark)
      expect bearing.side() == side and (bearing.distance - sight.figure.distance).abs() < 1.0
      expect not bearing.is_left_behind
      rings += 1
    }
  }

  expect rings > 20
}
