// Sums on outlines in the picture. A `frame` is a convex outline that runs counterclockwise.
import ./camera { Pixel, pixel }

// The part of an outline that's inside a frame.
pub fn clipped(outline: [Pixel], frame: [Pixel]) -> List<Pixel> {
  var part: List<Pixel> = outline
  for i, corner in frame {
    way_in = inward(corner, frame[(i + 1) % frame.size])
    if part.all(spot => (spot - corner).dot(way_in) >= 0.0) { continue }
    whole = replace(edit part, [])
    for j, from in whole {
      to = whole[(j + 1) % whole.size]
      (start, end) = ((from - corner).dot(way_in), (to - corner).dot(way_in))
      if start >= 0.0 { part.push(from) }
      if (start >= 0.0) != (end >= 0.0) { part.push(from.mix(to, start / (start - end))) }
    }
  }

  part
}

// Pushes a spot in from each edge of a frame that it isn't `margin` inside of.
pub fn moved_inside(spot: Pixel, frame: [Pixel], margin: F64) -> Pixel {
  var moved = spot
  for i, corner in frame {
    way_in = inward(corner, frame[(i + 1) % frame.size])
    moved += way_in * max(0.0, margin - (moved - corner).dot(way_in))
  }

  moved
}

fn inward(from: Pixel, to: Pixel) -> Pixel {
  pixel(to.y - from.y, from.x - to.x).normalize_or_zero()
}

// The point of an edge that's nearest to a spot.
pub fn nearest_on(from: Pixel, to: Pixel, spot: Pixel) -> Pixel {
  way = (to - from).normalize_or_zero()
  from + way * (spot - from).dot(way).clamp(0.0, (to - from).length())
}

test "a square frame cuts a triangle, and takes in a spot that's off its corner" {
  square = [pixel(0.0, 10.0), pixel(10.0, 10.0), pixel(10.0, 0.0), pixel(0.0, 0.0)]
  triangle = [pixel(2.0, 8.0), pixel(8.0, 8.0), pixel(2.0, -8.0)]
  expect clipped(triangle, square)
    == [pixel(2.0, 8.0), pixel(8.0, 8.0), pixel(5.0, 0.0), pixel(2.0, 0.0)]
  expect clipped(triangle.map(corner => corner + pixel(20.0, 0.0)), square) == []
  expect moved_inside(pixel(30.0, -5.0), square, 2.0) == pixel(8.0, 2.0)
  expect moved_inside(pixel(3.0, 4.0), square, 2.0) == pixel(3.0, 4.0)
  expect nearest_on(square[0], square[1], pixel(3.0, 4.0)) == pixel(3.0, 10.0)
}
