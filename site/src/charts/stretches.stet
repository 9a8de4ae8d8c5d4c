// The line as the charts draw it: in stretches that each have one kind of work.
import ../railway/line { Peg, Work }
import ../scene/camera { Pixel }

// `points` are as an SVG polyline takes them.
pub data Stretch { key first_chain: Int, work: Work, points: Text }

pub fn stretches_of(pegs: [Peg], plot: fn(Peg) -> Pixel) -> List<Stretch> {
  var found = List<Stretch>(), first = 0
  for i in 1..pegs.size {
    work = pegs[first].work()
    if pegs[i].work() == work and i + 1 < pegs.size { continue }
    points = svg_points(pegs[first..i + 1].map(peg => plot(peg)))
    found.push(Stretch { first_chain: pegs[first].chain, work, points })
    first = i
  }

  found
}

pub fn svg_points(points: [Pixel]) -> Text {
  points.map(spot => "{spot.x.to_fixed(1)},{spot.y.to_fixed(1)}").join(" ")
}

test "each stretch runs up to the peg where the next begins" {
  grounds = [9000, 9000, -1000, -1000, -1000, 9000, 9000]
  pegs =
    List.filled_by(7, i => Peg { chain: i, x: i, y: 0, heading: 0, ground: grounds[i], rail: 9000 })
  found = stretches_of(pegs, peg => Pixel { x: F64(peg.x), y: 0.0 })
  expect found.map(stretch => "{stretch.work.name} {stretch.points}") == [
    "level 0.0,0.0 1.0,0.0 2.0,0.0",
    "bridge 2.0,0.0 3.0,0.0 4.0,0.0 5.0,0.0",
    "level 5.0,0.0 6.0,0.0",
  ]
}
