import codec
import sha256
import ../gaze { Gaze, Side }
import ../journey { Journey }
import ../land/country { Country }
import ../land/landmarks { Kind, town }
import ./camera { pixel }
import ./compartment { Compartment }
import ./picture { Picture, Scenery }

const screen = pixel(1200.0, 700.0)

fn count_facets(picture: Picture, is_wanted: fn([Pixel]) -> Bool) -> Int {
  picture.shapes.count(shape => shape is :facet(outline, _) and is_wanted(outline))
}

fn has_tip_at(picture: Picture, spot: Pixel) -> Bool {
  count_facets(picture, outline => outline.any(corner => (corner - spot).length() < 0.001)) > 0
}

// Each kind has its own height, so the tip of a roof tells what's painted as well as where.
fn is_painted(picture: Picture, sight: Sight) -> Bool {
  match sight.landmark.kind {
    :town | :village | :castle | :lighthouse => has_tip_at(picture, sight.top)
    // Its sails reach above its cap.
    :windmill => has_tip_at(picture, sight.foot.mix(sight.top, 20.5 / 30.0))
    :peak => has_tip_at(picture, sight.top)
    :stones => {
      reach = 3.0 * (sight.foot.y - sight.top.y)
      count_facets(picture, outline => outline.all(it => (it - sight.foot).length() < reach)) >= 11
    }
  }
}

test "from every angle, a landmark of each kind is painted under its ring" {
  set_time_limit(120s)
  var journey = Journey(22), scenery = Scenery(), kinds = Set<Kind>()
  for step in 0..100 {
    gaze = Gaze { side: Side.all[step % 2], turn: F64(step % 7 - 3) * 0.45 }
    picture = scenery.compose(journey, gaze, screen, :miles)
    for sight in picture.sights { kinds.add(sight.landmark.kind) }
    expect picture.sights.filter(sight => not is_painted(picture, sight)) == []
    journey.advance(15.0)
  }

  expect kinds.size == Kind.all.size
}

test "a tap between two landmarks goes to the nearer" {
  sights = [100, 130].map(x => Sight {
    landmark: town(Country(1), x),
    foot: pixel(F64(x), 310.0),
    top: pixel(F64(x), 300.0),
    ring: pixel(F64(x), 280.0),
    distance: 4000.0,
  })

  taps = [110.0, 120.0, 200.0].map(x => sight_near(sights, pixel(x, 305.0)))
  expect taps == [some(sights[0]), some(sights[1]), none]
}

// Which landmarks have rings, and where, on a ride through cuttings and tunnels.
// The steps at which a close church's tower is out of the window are given apart.
fn rings_fingerprint(number: Int) -> (Text, List<Int>) {
  var journey = Journey(number), scenery = Scenery(), rings = "", cropped = List<Int>()
  for step in 0..140 {
    journey.advance(3.0)
    gaze = Gaze { side: Side.all[step % 2], turn: F64(step % 7 - 3) * 0.48 }
    for sight in scenery.compose(journey, gaze, screen, :miles).sights {
      middle = sight.top.mix(sight.foot, 0.5)
      if 0.0 <= middle.x <= screen.x and Compartment(gaze, screen, 0.0).is_window_at(middle) {
        rings.add("{step} {sight.landmark.name} {round(sight.top.x)} {round(sight.top.y)}\n")
      } else {
        cropped.push(step)
      }
    }
  }

  (codec.hex(sha256.sha256(rings)[..6]), cropped)
}

// These are from before the cuttings had rocks, the portals piers or the tunnels stonework.
test "the railway's dressing hides no landmark, and uncovers none" {
  set_time_limit(120s)
  expect rings_fingerprint(1) == ("096c9984ed79", [59])
  expect rings_fingerprint(22) == ("71da5a5a7b3c", [76, 88])
}
