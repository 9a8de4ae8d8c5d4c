// Which landmarks have rings, and where.
import codec
import sha256
import ../gaze { Gaze, Side, widest_turn }
import ../helpers { at_chain, is_deep_in, ridden_until }
import ../journey { Journey }
import ../numbers { map_distance, point }
import ./inspection {
  Portrait, face_at, grid, middle_of, portals_alone, portraits, screen, tint_at,
}
import ./lineside { frame_at }
import ./picture { Picture }
import ./scenery { Scenery }

test "nothing of the country is seen from the middle of a tunnel" {
  journey = ridden_until(Journey(1), it => is_deep_in(it, :tunnel))
  var scenery = Scenery()
  picture = scenery.compose(journey, Gaze { side: each(Side.all) }, screen, :miles)
  expect picture.sights.is_empty() and picture.parts[0].shape is :surround([], _)
}

test "from inside a tunnel, the country shows through its mouth, but no landmark has a ring" {
  journey = at_chain(22, 569.25)
  expect journey.route.work_at(570.0) == :tunnel and journey.route.work_at(571.0) == :cutting
  var scenery = Scenery()
  picture = scenery.compose(journey, Gaze { side: :left, turn: widest_turn }, screen, :miles)
  mouth = frame_at(journey.route, 571.0)
  expect tint_at(picture, mouth.at(0.0, 3.8, 0.0)) == :green
  expect tint_at(picture, mouth.at(0.0, 4.6, 0.0)) == :black
  expect picture.sights.is_empty()
}

test "no ring is left on the compartment's wall when she turns her head" {
  var scenery = Scenery(), rings = 0
  for step in -8..=8 {
    for side in Side.all {
      gaze = Gaze { side, turn: F64(step) / 10.0 }
      for sight in scenery.compose(Journey(1), gaze, screen, :miles).sights {
        expect Compartment(gaze, screen, 0.0)
          .is_window_at(sight.figure.top.mix(sight.figure.foot, 0.5))
        rings += 1
      }
    }
  }

  expect rings > 30
}

test "leaning out, she has rings over the country, and none on the side of the train" {
  (chain, rings) = each((400.1, 1), (471.2, 0))
  journey = at_chain(22, chain)
  var scenery = Scenery()
  sights = scenery.compose(journey, Gaze { side: :left, turn: widest_turn }, screen, :miles).sights
  expect sights.filter(sight => sight.figure.top.x > 850.0) == [] and sights.size == rings
}

// Whether the line of sight through a pixel passes well inside the coaches that are round her.
fn looks_through_train(journey: Journey, camera: Camera, spot: Pixel) -> Bool {
  (across, up) = (spot.x - camera.width / 2.0, camera.horizon - spot.y)
  aside = point(across * camera.forward.y, -across * camera.forward.x, up)
  for step in 1..200 {
    place = camera.eye + (camera.forward + aside * (1.0 / camera.focal)) * (F64(step) / 4.0)
    near = journey.route.approach(place.x, place.y, 1.0) else continue
    if 1.2 < place.z - journey.route.place_at(near.chain).z < 3.5 { return true }
  }

  false
}

test "however she holds her head, a ring's landmark is in the picture and clear of the train" {
  set_time_limit(120s)
  size = each(screen, pixel(390.0, 570.0))
  var journey = Journey(22), scenery = Scenery(), rings_indoors = 0, rings_outdoors = 0
  for step in 0..210 {
    journey.advance(3.0)
    (turn, tilt) = ([-1.45, -1.3, -0.7, 0.0, 0.7, 1.3, 1.45][step % 7], F64(step % 5 - 2) * 0.15)
    gaze = Gaze { side: Side.all[step % 2], turn, tilt, zoom: F64(1 + step % 3) }
    picture = scenery.compose(journey, gaze, size, :miles)
    for sight in picture.sights {
      spot = if sight.figure.is_close { sight.ring } else { sight.figure.top }
      expect 0.0 <= spot.x <= size.x and spot.y <= size.y and sight.figure.foot.y >= 0.0
      if turn.abs() > 1.0 {
        expect not looks_through_train(journey, picture.camera, spot)
        rings_outdoors += 1
      } else {
        rings_indoors += 1
      }
    }
  }

  expect rings_indoors > 25 and rings_outdoors > 25
}

test "the side of a deep cutting hides the landmarks that were in view before it" {
  var scenery = Scenery()
  expect scenery.compose(Journey(1), Gaze {}, screen, :miles).sights.size > 1
  journey = ridden_until(Journey(1), it => it.route.work_at(it.train.chain + 1.5) == :tunnel)
  expect journey.route.work_at(journey.train.chain) == :cutting
  expect scenery.compose(journey, Gaze {}, screen, :miles).sights.is_empty()
}

// Rides past a line's next few portals, and looks toward each from either window as she passes.
fn look_at_portals(number: Int, inspect: fn(Journey, Picture, [Portrait])) {
  var journey = Journey(number), scenery = Scenery(), looks = 0
  while looks < 120 {
    journey.advance(0.7)
    for way in [-1.0, 1.0] {
      is_near =
        [1.0, 3.0, 5.0].any(it => journey.route.work_at(journey.train.chain + way * it) == :tunnel)
      if journey.is_underground() or not is_near { continue }
      for (side, right) in [(Side.left, way), (Side.right, -way)] {
        gaze = Gaze { side, turn: right * widest_turn, tilt: 0.1 }
        picture = scenery.compose(journey, gaze, screen, :miles)
        inspect(journey, picture, portraits(journey, scenery.terrain, picture.camera))
        looks += 1
      }
    }
  }
}

test "ahead or behind, no landmark has a ring while all of it is behind a portal" {
  set_time_limit(120s)
  var rings = 0, hidden = 0
  for number in [2, 5, 9, 13, 22] {
    look_at_portals(number, (journey, picture, buildings) => {
      wall = portals_alone(journey.route, picture.camera, 200.0)
      for building in buildings {
        sight = picture.sights.first_where(it => it.figure.landmark == building.landmark)
        var spots = building.faces.flat_map(face => face)
        if building.landmark.kind == :peak and sight is some(peak) { spots.push(peak.figure.top) }
        if spots.is_empty() or spots.any(spot => face_at(wall, spot) is none) {
          if sight is not none { rings += 1 }
        } else {
          expect sight is none
          hidden += 1
        }
      }
    })
  }

  expect rings > 20 and hidden > 100
}

test "as a portal falls behind, a castle has its ring once any of it shows over the top" {
  set_time_limit(120s)
  var journey = at_chain(22, 890.0), scenery = Scenery(), peeps = 0
  while journey.chain() < 905 {
    picture = scenery.compose(journey, Gaze { side: :left, turn: -widest_turn }, screen, :miles)
    castle = portraits(journey, scenery.terrain, picture.camera)
        .first_where(it => it.landmark.name == "Crowbury Castle")
      else panic("it's out of range")
    sight = picture.sights.first_where(it => it.figure.landmark == castle.landmark)
    if castle.faces.any(face => castle.shows_at(picture, middle_of(face))) {
      expect sight is not none
    }

    wall = portals_alone(journey.route, picture.camera, 600.0)
    if sight is some(it) and face_at(wall, it.figure.top.mix(it.figure.foot, 0.33)) is not none {
      peeps += 1
    }

    journey.advance(0.2)
  }

  expect peeps > 0
}

// Rides past a landmark that's near the line, holding her head in many ways. These are churches and
// mills by banks, cuttings and a tunnel, a stone circle, a lighthouse and a station's church.
const close_passes = [
  (4, 430), (22, 1293), (30, 885), (32, 1802), (33, 445), (39, 1513), (52, 524), (75, 934),
]

fn pass_close(number: Int, chain: Int, inspect: fn(Picture, Compartment, Portrait)) {
  var journey = at_chain(number, F64(chain)), scenery = Scenery()
  for step in 0..84 {
    if step % 2 == 0 { journey.advance(0.15) }
    if journey.is_underground() { continue }
    (turn, tilt) = (F64(step % 7 - 3) * 0.48, F64(step % 3 - 1) * 0.2)
    gaze = Gaze {
      side: Side.all[step % 2],
      turn,
      tilt,
      zoom: if step % 5 == 0 { 3.0 } else { 1.0 },
    }

    size = if step % 4 < 2 { screen } else { pixel(390.0, 570.0) }
    picture = scenery.compose(journey, gaze, size, :miles)
    for building in portraits(journey, scenery.terrain, picture.camera) {
      if map_distance(building.landmark.foot(journey.route.country), picture.camera.eye) < 180.0 {
        inspect(picture, Compartment(gaze, size, 0.0), building)
      }
    }
  }
}

test "however close a building is, it has a ring while a good part of it shows in the window" {
  set_time_limit(120s)
  var rings = 0
  for (number, chain) in close_passes {
    pass_close(number, chain, (picture, compartment, building) => {
      spots = grid(picture.camera, 50).filter(spot => {
        building.is_at(spot) and compartment.is_window_at(spot) and building.shows_at(picture, spot)
      })

      if spots.size < 5 { return }
      expect picture.sights.any(sight => sight.figure.landmark == building.landmark)
      rings += 1
    })
  }

  expect rings > 60
}

test "a close building's ring is inside the window, and is there only while some of it shows" {
  set_time_limit(120s)
  var rings = 0
  for (number, chain) in close_passes {
    pass_close(number, chain, (picture, compartment, building) => {
      sight = picture.sights.first_where(it => it.figure.landmark == building.landmark) else return
      for (x, y) in [(-7.0, 0.0), (7.0, 0.0), (0.0, -7.0), (0.0, 7.0)] {
        edge = sight.ring + pixel(x, y)
        expect 0.0 < edge.x < picture.camera.width and 36.0 < edge.y < picture.camera.height
        expect compartment.is_window_at(edge)
      }

      spots = building.faces.map(middle_of) + grid(picture.camera, 4)
      expect spots.any(
        it => building.is_at(it) and picture.role_at(it) == :landmark(sight.figure.landmark.plot)
      )
      rings += 1
    })
  }

  expect rings > 80
}

// Which landmarks have rings, and where, on a ride through cuttings and tunnels.
fn rings_fingerprint(number: Int) -> Text {
  var journey = Journey(number), scenery = Scenery(), rings = ""
  for step in 0..140 {
    journey.advance(3.0)
    gaze = Gaze { side: Side.all[step % 2], turn: F64(step % 7 - 3) * 0.48 }
    for sight in scenery.compose(journey, gaze, screen, :miles).sights {
      spots = [sight.figure.top, sight.ring].map(spot => "{round(spot.x)} {round(spot.y)}")
      rings.add("{step} {sight.figure.landmark.name} {spots.join(" ")}\n")
    }
  }

  codec.hex(sha256.sha256(rings)[..6])
}

// Only a change to the rules for rings should change these. Rocks, scrub and stonework mustn't.
test "the railway's dressing hides no landmark, and uncovers none" {
  set_time_limit(120s)
  expect [1, 22].map(number => rings_fingerprint(number)) == ["b61b8dd5dbbd", "f6e45a772af9"]
}
