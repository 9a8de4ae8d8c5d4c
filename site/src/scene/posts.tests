import ../gaze { Gaze, Side, widest_turn }
import ../journey { Journey }
import ./camera { Camera, Pixel, pixel }
import ./helpers { tint_at }
import ./picture { Picture, Scenery }

const screen = pixel(1200.0, 700.0)

fn ride_to(edit journey: Journey, chain: F64) {
  while journey.train.chain < chain { journey.advance(0.02) }
}

// The side of the line on which a pixel looks at a post beside this peg, to within half a meter.
fn verge_at(route: Route, chain: Int, camera: Camera, spot: Pixel) -> Side? {
  ray = pixel(spot.x - camera.width / 2.0, camera.focal).normalize_or_zero()
  left = try [-7.5, -4.1, 4.1, 7.5].first_where(offset => {
    post = camera.relative(frame_at(route, F64(chain)).at(0.0, offset, 0.0))
    ray.cross(pixel(post.x, post.y)).abs() < 0.5
  })

  if left > 0.0 { Side.left } else { Side.right }
}

// Every number that's painted. Each has to be beside the peg that's so many miles along the line.
fn mileposts_in(picture: Picture, route: Route) -> List<(Int, Side)> {
  picture.shapes.filter_map(shape => {
    :lettering(text, center, _, _, _, _) = shape else return none
    mile = try text.to_int()
    (mile, verge_at(route, mile * 80, picture.camera, center) else panic("{mile} is out of place"))
  })
}

test "a milepost is painted only at its own mile, and at most once on each side of the line" {
  set_time_limit(120s)

  // On line 22 these are on a viaduct, on a bank, just inside a tunnel and just beyond one.
  mile = each(5, 6, 7, 11)
  var journey = Journey(22), scenery = Scenery(), seen = Set<(Int, Side)>()
  for past in [-40, -14, -8, -3, -2, -1, 0, 1, 2, 3, 8, 14] {
    ride_to(edit journey, F64(mile * 80 + past))
    for side in Side.all {
      for turn in [-widest_turn, 0.0, widest_turn] {
        posts = mileposts_in(scenery.compose(journey, Gaze { side, turn }, screen), journey.route)
        expect Set.of(posts).size == posts.size
        for post in posts { seen.add(post) }
      }
    }
  }

  expect seen == Set.of([(mile, Side.left), (mile, Side.right)])
}

test "a tunnel's wall hides a milepost that's beyond its mouth, until the train is out" {
  var journey = Journey(22), scenery = Scenery()
  for (chain, is_inside) in [(878.0, true), (879.0, false)] {
    ride_to(edit journey, chain)
    picture = scenery.compose(journey, Gaze { side: :left, turn: widest_turn }, screen)
    plate = frame_at(journey.route, 880.0).at(0.0, 7.5, 2.4)
    expect tint_at(picture.shapes, picture.camera, plate) == if is_inside { :black } else { :warm }
  }
}
