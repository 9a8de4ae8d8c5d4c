// A low bridge over water is an iron truss, and any other is a stone viaduct.
import math { pi }
import ../numbers { Point }
import ./color { Color, hex }
import ./lineside { begin_part }
import ./sketch { Sketch }
import ./solids { bulk, walls }
import ./span { Span, side_face }

const sandstone = hex(0xd2b490)
const iron = hex(0x8c3c30)
const railing = hex(0x3c5c50)
const half_deck = 4.2

pub fn draw_bridge(edit sketch: Sketch, span: Span) {
  is_truss = span.is_over_water and span.from.drop < 15.0
  for end in [span.from, span.to] {
    pier = bulk(1.5, half_deck, end.drop - 1.0)
    walls(edit sketch, end.frame.moved(0.0, 0.0, -end.drop), pier, sandstone * 0.85)
  }

  sides = span.sides(sketch.camera.eye)
  near = sides[1] * half_deck
  (flank, color) = if is_truss {
    (band(span, near, -2.0, 0.0), iron)
  } else {
    (arch(span, near), sandstone)
  }

  side_face(edit sketch, sides[1], flank, color)
  if span.is_over_water { sketch.reflect(flank, sketch.shade(color, 0.2)) }
  span.strip(edit sketch, 0.0, 2.0 * half_deck, -0.5, color * 0.7)

  for side in sides {
    if not begin_part(edit sketch, span.at(0.5, side * half_deck, 0.0), 12.0, :track) { continue }
    if is_truss {
      truss(edit sketch, span, side * half_deck)
    } else {
      parapet(edit sketch, span, side * half_deck)
    }
  }
}

fn band(span: Span, left: F64, bottom: F64, top: F64) -> List<Point> {
  [
    span.at(0.0, left, bottom),
    span.at(1.0, left, bottom),
    span.at(1.0, left, top),
    span.at(0.0, left, top),
  ]
}

// The side of a viaduct: half a pier at each end, and a round arch between them.
fn arch(span: Span, left: F64) -> List<Point> {
  (start, end) = (-span.from.drop, -span.to.drop)
  var corners: List<Point> = [
    span.at(0.5, left, 0.0),
    span.at(0.0, left, 0.0),
    span.at(0.0, left, start),
    span.at(0.08, left, start),
  ]
  for step in 0..=10 {
    angle = pi * F64(step) / 10.0
    corners.push(
      span.at(0.5 - 0.42 * angle.cos(), left, max(8.2 * angle.sin() - 10.2, max(start, end)))
    )
  }

  corners.extend([span.at(0.92, left, end), span.at(1.0, left, end), span.at(1.0, left, 0.0)])
  corners
}

// A low wall with an iron railing, which leaves the view open.
fn parapet(edit sketch: Sketch, span: Span, left: F64) {
  girder(edit sketch, band(span, left, -0.5, 0.7), sandstone * 1.1)
  if sketch.distance > 120.0 { return }
  for up in [1.25, 1.7] {
    girder(edit sketch, band(span, left, up, up + 0.04), railing)
  }

  for i in 0..8 {
    post = span.from.frame.moved(2.5 * F64(i), left, 0.7)
    walls(edit sketch, post, bulk(0.04, 0.04, 1.15), railing)
  }
}

fn truss(edit sketch: Sketch, span: Span, left: F64) {
  for (foot, top) in [(0.0, 0.25), (0.5, 0.25), (0.5, 0.75), (1.0, 0.75)] {
    ends = [(foot - 0.008, 0.0), (foot + 0.008, 0.0), (top + 0.008, 6.0), (top - 0.008, 6.0)]
    girder(edit sketch, ends.map(((share, up)) => span.at(share, left, up)), iron * 0.85)
  }

  girder(edit sketch, band(span, left, 5.7, 6.3), iron)
  girder(edit sketch, band(span, left, -0.5, 0.5), iron)
}

fn girder(edit sketch: Sketch, corners: [Point], color: Color) {
  sketch.add(:polygon(sketch.camera.outline(corners), sketch.shade(color, 0.3)))
}
