import ../gaze { Gaze, Side, widest_turn }
import ../helpers { advance_to, at_chain, ridden_until }
import ../journey { Journey }
import ../railway/line { Work }
import ../units { Units }
import ./camera { Camera, Pixel, pixel }
import ./inspection { ink_at, screen, tint_at, words_in }
import ./picture { Picture }
import ./scenery { Scenery }
import ./tunnels

// The side of the line on which a pixel looks at a post beside this chain, to within half a meter.
fn verge_at(route: Route, chain: F64, camera: Camera, spot: Pixel) -> Side? {
  ray = pixel(spot.x - camera.width / 2.0, camera.focal).normalize_or_zero()
  left = try [-7.5, -4.1, 4.1, 7.5].first_where(offset => {
    post = camera.relative(frame_at(route, chain).at(0.0, offset, 0.0))
    post.y > 0.0 and ray.cross(pixel(post.x, post.y)).abs() < 0.5
  })

  if left > 0.0 { Side.left } else { Side.right }
}

fn chain_of(number: Int, units: Units) -> F64 {
  F64(number) * if units == :miles { 80.0 } else { 1000.0 / 20.117 }
}

// Every number that's painted. Each has to be so many miles or kilometers along the line.
fn distance_posts_in(picture: Picture, route: Route, units: Units) -> List<(Int, Side)> {
  picture.parts.filter_map(part => {
    :lettering(text, center, _, _, _, _) = part.shape else return none
    number = try text.to_int()
    side = verge_at(route, chain_of(number, units), picture.camera, center)
    (number, side else panic("{number} is out of place"))
  })
}

test "each milepost is painted with its number, on both sides of the train" {
  var journey = Journey(1), scenery = Scenery()
  first = journey.chain() / 80 + 1
  for mile in first..first + 25 {
    advance_to(edit journey, F64(mile * 80))
    for side in Side.all {
      expect words_in(scenery.compose(journey, Gaze { side }, screen, :miles)).has("{mile}")
    }
  }
}

test "a milepost is painted only at its own distance, and at most once on each side of the line" {
  set_time_limit(120s)

  // On line 22 the miles are on a viaduct, on a bank, just inside a tunnel and just beyond one.
  (units, number) = each(
    (Units.miles, 5),
    (Units.miles, 6),
    (Units.miles, 7),
    (Units.miles, 11),
    (Units.kilometers, 9),
    (Units.kilometers, 10),
    (Units.kilometers, 11),
    (Units.kilometers, 17),
  )
  var journey = Journey(22), scenery = Scenery(), seen = Set<(Int, Side)>()
  halfway_back = if units == :miles { -40 } else { -25 }
  for past in [halfway_back, -14, -8, -3, -2, -1, 0, 1, 2, 3, 8, 14] {
    advance_to(edit journey, chain_of(number, units) + F64(past))
    for side in Side.all {
      for turn in [-widest_turn, 0.0, widest_turn] {
        picture = scenery.compose(journey, Gaze { side, turn }, screen, units)
        posts = distance_posts_in(picture, journey.route, units)
        expect Set.of(posts).size == posts.size
        for post in posts { seen.add(post) }
      }
    }
  }

  expect seen == Set.of([(number, Side.left), (number, Side.right)])
}

// Whether a post's yellow plate shows, with nothing painted over it.
fn shows_plate(picture: Picture, route: Route, chain: F64, side: Side) -> Bool {
  offset = if route.work_at(chain) is :bridge | :tunnel { 4.1 } else { 7.5 }
  plate = frame_at(route, chain).at(0.0, if side == :left { offset } else { -offset }, 2.2)
  ink = ink_at(picture, plate) else return false
  ink >> 24 > 190 and ((ink >> 16) & 0xff) > 160 and ((ink >> 8) & 0xff) < 80
}

test "every kilometer's post shows in both windows, whatever the line is running through" {
  set_time_limit(120s)
  var works = Set<Work>()
  for line in [1, 22] {
    var journey = Journey(line), scenery = Scenery()
    for number in 9..49 {
      chain = chain_of(number, :kilometers)
      advance_to(edit journey, chain)
      works.add(journey.route.work_at(chain))
      for side in Side.all {
        picture = scenery.compose(journey, Gaze { side }, screen, :kilometers)
        expect distance_posts_in(picture, journey.route, :kilometers) == [(number, side)]
        expect shows_plate(picture, journey.route, chain, side)
      }
    }
  }

  expect works.size == Work.all.size
}

test "a kilometer post that's a few steps from where the train stops doesn't hide the station's name" {
  (line, town, number) = each((1, 4, 24), (15, 4, 20), (19, 3, 21), (29, 3, 14))
  journey = ridden_until(Journey(line), it => it.train.is_at_station() and it.train.town == town)
  var scenery = Scenery()
  for (side, left) in [(Side.left, 1.0), (Side.right, -1.0)] {
    in_miles = scenery.compose(journey, Gaze { side }, screen, :miles)
    picture = scenery.compose(journey, Gaze { side }, screen, :kilometers)
    expect distance_posts_in(picture, journey.route, :kilometers) == [(number, side)]
    board = frame_at(journey.route, journey.train.chain).moved(-3.4 * left, 12.0 * left, 2.4)
    for step in -16..=16 {
      letter = board.at(0.1 * F64(step), 0.0, 0.0)
      expect ink_at(picture, letter) == ink_at(in_miles, letter)
    }
  }
}

test "a tunnel's wall hides a milepost that's beyond its mouth, until the train is out" {
  var journey = Journey(22), scenery = Scenery()
  for (chain, is_inside) in [(878.0, true), (879.0, false)] {
    advance_to(edit journey, chain)
    picture = scenery.compose(journey, Gaze { side: :left, turn: widest_turn }, screen, :miles)
    plate = frame_at(journey.route, 880.0).at(0.0, 7.5, 2.4)
    if is_inside {
      var wall = Picture { camera: picture.camera }
      wall.add(tunnels.inside(journey.route, journey.train.chain, picture.camera), :tunnel)
      stone = ink_at(wall, plate) else panic("there's no wall")
      expect ink_at(picture, plate) == stone
    } else {
      expect tint_at(picture, plate) == :warm
    }
  }
}

// Whether something brown, thin and upright shows where a pole would stand.
fn shows_pole(picture: Picture, route: Route, chain: Int, side: Side) -> Bool {
  foot = frame_at(route, F64(chain)).moved(0.0, if side == :left { 8.5 } else { -8.5 }, 0.0)
  wood = ink_at(picture, foot.at(0.0, 0.0, 3.0)) else return false

  // A portal that's seen edge on is thin and upright too, but its stone is pale.
  is_dark = ((wood >> 16) & 0xff) < 95
  is_dark
    and tint_at(picture, foot.at(0.0, 0.0, 3.0)) == :warm
    and [3.0, 3.6, 4.2].all(up => [-0.2, 0.0, 0.2].all(along => {
      (ink_at(picture, foot.at(along, 0.0, up)) == wood) == (along == 0.0)
    }))
}

test "a pole passes each window every third chain, except on bridges, in tunnels and at stations" {
  set_time_limit(120s)
  var journey = Journey(22), scenery = Scenery(), poles = 0
  for chain in 400..700 {
    advance_to(edit journey, F64(chain))
    side = Side.all[chain % 2]
    picture = scenery.compose(journey, Gaze { side }, screen, :miles)
    is_open = journey.route.line.peg(chain).work() is not :bridge | :tunnel
    is_at_marlcroft = 658 <= chain <= 664
    is_behind_portal = journey.route.line.peg(chain - 1).work() == :tunnel
    is_due = chain % 3 == 0 and is_open and not (is_at_marlcroft or is_behind_portal)
    expect shows_pole(picture, journey.route, chain, side) == is_due
    if is_due { poles += 1 }
  }

  expect poles == 49
}

test "leaning out, she sees poles far down the line" {
  journey = at_chain(22, 471.0)
  var scenery = Scenery()
  picture = scenery.compose(journey, Gaze { side: :left, turn: widest_turn }, screen, :miles)
  for chain in [477, 480, 483] {
    pole = frame_at(journey.route, F64(chain)).at(0.0, 8.5, 4.0)
    expect tint_at(picture, pole) == :warm
  }
}

test "three wires hang across the window between two poles" {
  journey = at_chain(22, 481.5)
  var scenery = Scenery()
  picture = scenery.compose(journey, Gaze { side: each(Side.all) }, screen, :miles)
  expect 3 == picture.parts.count(part => {
    :stroke(path, _, _) = part.shape else return false
    path.any(it => it.x < 0.0) and path.any(it => it.x > screen.x)
  })
}

test "a pole flashes across the window in half a second, while a far peak hardly moves" {
  var journey = at_chain(22, 482.8), scenery = Scenery()
  var poles = List<F64>(), peaks = List<F64>()
  for _ in 0..2 {
    picture = scenery.compose(journey, Gaze { side: :left }, screen, :miles)
    expect shows_pole(picture, journey.route, 483, :left)
    pole = picture.camera.relative(frame_at(journey.route, 483.0).at(0.0, 8.5, 0.0))
    peak = picture.sights.first_where(it => it.figure.landmark.kind == :peak)
      else panic("there's no peak")
    poles.push(picture.camera.flatten(pole).x)
    peaks.push(peak.figure.top.x)
    journey.advance(0.35)
  }

  expect poles[0] - poles[1] > 800.0 and (peaks[0] - peaks[1]).abs() < 8.0
}
