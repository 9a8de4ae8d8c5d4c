import ../gaze { Side }
import ../helpers { at_chain }
import ./inspection { screen, tint_at }
import ./lineside { frame_at }
import ./shapes { Shape }

test "most towns' churches can be glimpsed over five minutes before the train stops there" {
  set_time_limit(120s)
  var journey = Journey(each(1, 2)), scenery = Scenery()
  var glimpsed_at = Map<Text, Int>(), calls = Map<Int, Bool>()
  for second in 0..3000 by 12 {
    journey.advance(12.0)
    for side in Side.all {
      for sight in scenery.compose(journey, Gaze { side }, screen, :miles).sights {
        _ = glimpsed_at.get_or_insert(sight.figure.landmark.name, second)
      }
    }

    if journey.train.is_at_station()
        and glimpsed_at.get(journey.stop().church.name) is some(first) {
      calls[journey.train.town] = second - first > 300
    }
  }

  expect calls.size >= 8 and 2 * calls.count((_, was_early) => was_early) > calls.size
}

test "no hour, place or turn of the head gives the canvas a number that it can't draw" {
  set_time_limit(120s)
  var journey = Journey(each(7, 22)), scenery = Scenery()
  for step in 0..150 {
    journey.advance(12.3)
    (turn, tilt) = (F64(step % 11 - 5) * 0.29, F64(step % 7 - 3) * 0.1)
    gaze = Gaze { side: Side.all[step % 2], turn, tilt, zoom: F64(1 + step % 3) }
    expect scenery.compose(journey, gaze, screen, :miles).parts.all(it => is_drawable(it.shape))
  }
}

fn is_drawable(shape: Shape) -> Bool {
  match shape {
    :polygon(outline, _) | :facet(outline, _) | :surround(outline, _) =>
      outline.all(it => it.is_finite())
    :oval(center, radius, _) | :glow(center, radius, _) =>
      center.is_finite() and min(radius.x, radius.y) >= 0.0
    :stroke(path, width, _) => path.all(it => it.is_finite()) and width >= 0.0
    :wash(from, to, _) => (from + to).is_finite()
    :lettering(_, center, across, down, _, _) => (center + across + down).is_finite()
  }
}

test "sitting back in a deep cutting, she sees that much of its side isn't grass" {
  journey = at_chain(22, 817.25)
  (side, left) = each((Side.left, 1.0), (Side.right, -1.0))
  var scenery = Scenery()
  picture = scenery.compose(journey, Gaze { side }, screen, :miles)
  frame = frame_at(journey.route, journey.train.chain)
  tints = List.filled_by(60, i => {
    place = frame.at(F64(i % 10) - 4.5, 12.0 * left, 2.5 + 0.6 * F64(i / 10))
    tint_at(picture, place)
  })

  expect tints.count(tint => tint != :green) > 20
}
