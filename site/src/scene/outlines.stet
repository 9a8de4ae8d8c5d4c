// Sums on outlines in the picture. A `frame` is a convex outline that runs counterclockwise.
import ./camera { Pixel, pixel }

// Whether a pixel is inside a frame. It stops at the first edge that the pixel is outside of.
pub fn encloses(frame: [Pixel], spot: Pixel) -> Bool {
  for i, from in frame {
    if (frame[(i + 1) % frame.size] - from).cross(spot - from) > 0.0 { return false }
  }

  not frame.is_empty()
}

// Whether a pixel is inside an outline of any shape, as the canvas fills it. It visits every edge.
pub fn winds_round(outline: [Pixel], spot: Pixel) -> Bool {
  var turns = 0
  for i, from in outline {
    to = outline[(i + 1) % outline.size]
    side = (to - from).cross(spot - from)
    if from.y <= spot.y < to.y and side > 0.0 { turns += 1 }
    if to.y <= spot.y < from.y and side < 0.0 { turns -= 1 }
  }

  turns != 0
}

// The part of an outline that's inside a frame.
pub fn clipped(outline: [Pixel], frame: [Pixel]) -> List<Pixel> {
  var part: List<Pixel> = outline
  for i, corner in frame {
    way_in = inward(corner, frame[(i + 1) % frame.size])
    if part.all(spot => (spot - corner).dot(way_in) >= 0.0) { continue }
    whole = replace(edit part, [])
    for j, from in whole {
      to = whole[(j + 1) % whole.size]
      (start, end) = ((from - corner).dot(way_in), (to - corner).dot(way_in))
      if start >= 0.0 { part.push(from) }
      if (start >= 0.0) != (end >= 0.0) { part.push(from.mix(to, start / (start - end))) }
    }
  }

  part
}

// Pushes a spot in from each edge of a frame that it isn't `margin` inside of.
pub fn moved_inside(spot: Pixel, frame: [Pixel], margin: F64) -> Pixel {
  var moved = spot
  for i, corner in frame {
    way_in = inward(corner, frame[(i + 1) % frame.size])
    moved += way_in * max(0.0, margin - (moved - corner).dot(way_in))
  }

  moved
}

fn inward(from: Pixel, to: Pixel) -> Pixel {
  pixel(to.y - from.y, from.x - to.x).normalize_or_zero()
}

// The point of an edge that's nearest to a spot.
pub fn nearest_on(from: Pixel, to: Pixel, spot: Pixel) -> Pixel {
  way = (to - from).normalize_or_zero()
  from + way * (spot - from).dot(way).clamp(0.0, (to - from).length())
}

test "a square frame cuts a triangle, and takes in a spot that's off its corner" {
  square = [pixel(0.0, 10.0), pixel(10.0, 10.0), pixel(10.0, 0.0), pixel(0.0, 0.0)]
  triangle = [pixel(2.0, 8.0), pixel(8.0, 8.0), pixel(2.0, -8.0)]
  expect clipped(triangle, square)
    == [pixel(2.0, 8.0), pixel(8.0, 8.0), pixel(5.0, 0.0), pixel(2.0, 0.0)]
  expect clipped(triangle.map(corner => corner + pixel(20.0, 0.0)), square) == []
  expect moved_inside(pixel(30.0, -5.0), square, 2.0) == pixel(8.0, 2.0)
  expect moved_inside(pixel(3.0, 4.0), square, 2.0) == pixel(3.0, 4.0)
  expect nearest_on(square[0], square[1], pixel(3.0, 4.0)) == pixel(3.0, 10.0)
}

test "both tests find the inside of a frame, but only winding finds that of any outline" {
  dart = [pixel(0.0, 10.0), pixel(5.0, 6.0), pixel(10.0, 10.0), pixel(5.0, 0.0)]
  (frame, spot) = ([dart[0], dart[2], dart[3]], pixel(3.0, 6.0))
  expect encloses(frame, spot) and winds_round(frame, spot)
  expect not encloses(frame, pixel(1.0, 6.0)) and not winds_round(frame, pixel(1.0, 6.0))
  expect winds_round(dart, spot) and not encloses(dart, spot)
  expect winds_round(frame.reversed(), spot) and not encloses(frame.reversed(), spot)
}
