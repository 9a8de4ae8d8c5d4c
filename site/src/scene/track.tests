import ../gaze { Gaze, widest_turn }
import ../helpers { advance_to }
import ../journey { Journey }
import ../railway/line { Work }
import ./camera { pixel }
import ./inspection { Tint, ink_at, picture_of, sketch_from, tint_at }
import ./lineside { frame_at }
import ./scenery { Scenery }

// What's painted over a place when the line is drawn by itself, with no country round it.
fn tint_from(route: Route, eye: Point, place: Point) -> Tint {
  var sketch = sketch_from(eye, place)

  // The view is narrow, so that there's little else to draw.
  sketch.camera.width = 2.0
  draw_line(edit sketch, route)
  tint_at(picture_of(sketch), place)
}

test "from the side, a bridge is stone or iron, a bank is grass, and a tunnel shows nothing" {
  route = Journey(each(1, 22)).route
  var seen = Set<Work>()
  for chain in 1..route.line.last().chain - 1 {
    middle = frame_at(route, F64(chain) + 0.5)
    side = if chain % 2 == 0 { 1.0 } else { -1.0 }
    flank = tint_from(route, middle.at(0.0, 40.0 * side, -0.62), middle.at(0.0, 0.0, -0.62))
    work = route.line.peg(chain).work()
    seen.add(work)
    match work {
      :bridge => expect flank == :warm
      :embankment => expect flank == :green
      :tunnel => expect flank == :blank
      // A low bank may lead up to an embankment.
      :level | :cutting => expect flank is :blank | :green
    }
  }

  expect seen.size == Work.all.size
}

test "a portal faces out from each end of each tunnel, and from no other peg" {
  route = Journey(each(1, 22)).route
  var portals = 0
  for chain in 1..route.line.last().chain {
    peg = frame_at(route, F64(chain))
    (behind, ahead) = (route.line.peg(chain - 1).work(), route.line.peg(chain).work())
    for (way, outside, inside) in [(-1.0, behind, ahead), (1.0, ahead, behind)] {
      // Looking up and across, she can't see a portal that's at any other peg.
      mouth = tint_from(route, peg.at(3.0 * way, 3.0, 0.0), peg.at(0.0, 0.0, 5.0))
      expect (mouth == :black) == (inside == :tunnel and outside != :tunnel)
      if mouth == :black { portals += 1 }
    }
  }

  expect portals >= 2
}

test "every bridge's piers reach down to the ground or the water" {
  route = Journey(22).route
  for peg in route.line.pegs.filter(it => it.work() == :bridge) {
    foot = Point { ..rail_point(peg), z: F64(max(0, peg.ground)) / 1000.0 + 0.2 }
    beside = frame_at(route, F64(peg.chain)).at(0.0, 60.0, 0.0)
    expect tint_from(route, Point { ..beside, z: foot.z }, foot) != :blank
  }
}

test "two rails run along every span that's in the open" {
  route = Journey(22).route
  for chain in 1..route.line.last().chain - 1 {
    if route.line.peg(chain).work() == :tunnel { continue }
    span = Span(route, chain)
    var sketch = sketch_from(span.at(0.4, 0.0, 4.0), span.at(0.5, 0.0, 0.0))
    draw_line(edit sketch, route)
    picture = picture_of(sketch)
    inks = [-0.72, -0.6, 0.6, 0.72].map(left => ink_at(picture, span.at(0.5, left, 0.0)))
    expect inks[0] != inks[1] and inks[1] == inks[2] and inks[2] != inks[3]
  }
}

test "a viaduct can be seen from a mile away" {
  route = Journey(22).route
  middle = frame_at(route, 399.5)
  expect route.line.peg(399).work() == :bridge
  expect tint_from(route, middle.at(0.0, 1609.0, -0.62), middle.at(0.0, 0.0, -0.62)) == :warm
}

test "leaning out on a ride, she sees each work that the survey chose" {
  set_time_limit(120s)
  var journey = Journey(each(1, 22)), scenery = Scenery(), seen = Set<Work>()
  for chain in journey.chain() + 1..journey.chain() + 500 by 2 {
    advance_to(edit journey, F64(chain))
    (route, peg) = (journey.route, journey.route.line.peg(chain))
    if route.stops.any(stop => (stop.chain - chain).abs() <= 5) { continue }
    picture = scenery.compose(
      journey,
      Gaze { side: :left, turn: widest_turn },
      pixel(1200.0, 700.0),
      :miles,
    )
    middle = frame_at(route, F64(chain) + 0.5)
    lineside = tint_at(picture, middle.at(0.0, 4.2, 0.2))
    seen.add(peg.work())
    match peg.work() {
      :bridge => expect lineside == :warm
      :tunnel => expect lineside == :black
      :level | :cutting | :embankment => expect lineside == :green
    }
  }

  expect seen.size == Work.all.size
}
