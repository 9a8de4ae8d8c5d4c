import ../gaze { Gaze, Side }
import ../helpers { is_deep_in, ridden_until }
import ../journey { Journey }
import ./inspection { screen, tint_at, words_in }
import ./scenery { Scenery }

test "at a station, both windows show its name, and one of them shows its church" {
  journey = ridden_until(Journey(each(1..5)), it => it.train.is_at_station())
  var scenery = Scenery()
  pictures = Side.all.map(side => scenery.compose(journey, Gaze { side }, screen, :miles))
  expect pictures.all(picture => words_in(picture).has(journey.stop().name.upper_ascii()))
  expect pictures.count(
    picture => picture.sights.any(it => it.figure.landmark == journey.stop().church)
  ) == 1
}

test "a station has a paved platform on each side" {
  journey = ridden_until(Journey(22), it => it.train.is_at_station())
  (side, left) = each((Side.left, 9.0), (Side.right, -9.0))
  var scenery = Scenery()
  picture = scenery.compose(journey, Gaze { side }, screen, :miles)
  paving = frame_at(journey.route, journey.train.chain).at(0.0, left, 1.0)
  expect tint_at(picture, paving) == :warm
}

test "a station that's in a tunnel under its town still shows its name in both windows" {
  journey = ridden_until(Journey(8416), it => it.train.town == 8 and it.train.is_at_station())
  expect is_deep_in(journey, :tunnel)
  var scenery = Scenery()
  picture = scenery.compose(journey, Gaze { side: each(Side.all) }, screen, :miles)
  expect words_in(picture) == ["SAFFRONGROVE"]
}
