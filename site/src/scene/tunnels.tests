import ../gaze { Gaze, Side }
import ../helpers { advance_to, at_chain }
import ./camera { pixel }
import ./color { Ink }
import ./inspection { ink_at, tint_at }
import ./picture { Picture }
import ./scenery { Scenery }

const screen = pixel(1280.0, 728.0)

// Whether these places are all painted as stone, in at least so many shades.
fn is_stonework(picture: Picture, places: [Point], shades: Int) -> Bool {
  inks = places.filter_map(place => ink_at(picture, place))
  places.all(place => tint_at(picture, place) == :warm) and Set<Ink>.of(inks).size >= shades
}

test "all through a tunnel, at a lamp or between two, there's stonework across either window" {
  set_time_limit(120s)
  (side, wall) = each((Side.left, half_bore), (Side.right, -half_bore))

  // This is just past the milepost that stands against the wall.
  var journey = at_chain(22, 561.2), scenery = Scenery()
  while journey.chain() < 570 {
    picture = scenery.compose(journey, Gaze { side }, screen, :miles)
    frame = frame_at(journey.route, journey.train.chain)
    for x in [-1.2, 0.0, 1.2] {
      places = List.filled_by(10, i => frame.at(x + 0.07 * F64(i), wall, 2.3 + 0.14 * F64(i)))
      expect is_stonework(picture, places, 3)
    }

    journey.advance(0.1)
  }
}

test "a stone keeps its place on the wall, so it's seen to pass" {
  var journey = at_chain(22, 568.15), scenery = Scenery()
  frame = frame_at(journey.route, journey.train.chain)
  places = List.filled_by(12, i => frame.at(0.13 * F64(i), half_bore, 2.9))
  var orders = Set<List<Bool>>()
  for _ in 0..3 {
    picture = scenery.compose(journey, Gaze { side: :left }, screen, :miles)
    reds = places.map(place => Int((ink_at(picture, place) else 0) >> 24))
    orders.add(List.filled_by(11, i => reds[i] == reds[i + 1]))
    journey.advance(0.02)
  }

  expect orders.size == 1 and orders.any(order => order.has(false))
}

test "from beside it, a portal shows the stones of its pier and its wall, and of the tunnel within" {
  (side, left) = each((Side.left, 1.0), (Side.right, -1.0))
  var journey = at_chain(22, 815.0), scenery = Scenery()
  frame = frame_at(journey.route, 816.0)
  for (chain, turn, x, y) in [
    (816.0, 0.0, -1.0, 4.2), (816.0, 0.0, 0.45, 5.5), (816.5, -0.75, 0.0, 8.5),
  ] {
    advance_to(edit journey, chain)
    picture = scenery.compose(journey, Gaze { side, turn: turn * left }, screen, :miles)
    expect is_stonework(
      picture,
      List.filled_by(12, i => frame.at(x, y * left, 1.9 + 0.17 * F64(i))),
      3,
    )
  }
}
