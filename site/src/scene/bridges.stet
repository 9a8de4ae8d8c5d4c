// A low bridge over water is an iron truss, and any other is a stone viaduct.
import math { pi }
import ../numbers { Point }
import ./color { Color, hex }
import ./lineside { begin_part }
import ./sketch { Sketch }
import ./solids { block, bulk, walls }
import ./span { Span, side_face }

const sandstone = hex(0xd2b490)
const iron = hex(0x8c3c30)
const half_deck = 4.2

pub fn draw_bridge(edit sketch: Sketch, span: Span) {
  is_truss = span.is_over_water and span.from.drop < 15.0
  for end in [span.from, span.to] {
    pier = bulk(1.5, half_deck, end.drop - 1.0)
    walls(edit sketch, end.frame.moved(0.0, 0.0, -end.drop), pier, sandstone * 0.85)
  }

  sides = span.sides(sketch.camera.eye)
  near = sides[1] * half_deck
  (flank, color) = if is_truss {
    (band(span, near, -2.0, 0.0), iron)
  } else {
    (arch(span, near), sandstone)
  }

  side_face(edit sketch, sides[1], flank, color)
  if span.is_over_water { sketch.reflect(flank, sketch.shade(color, 0.2)) }
  span.strip(edit sketch, 0.0, 2.0 * half_deck, -0.5, color * 0.7)

  for side in sides {
    if not begin_part(edit sketch, span.at(0.5, side * half_deck, 0.0), 12.0, :track) { continue }
    if is_truss {
      truss(edit sketch, span, side * half_deck)
    } else {
      parapet(edit sketch, span, side * half_deck)
    }
  }
}

fn band(span: Span, left: F64, bottom: F64, top: F64) -> List<Point> {
  [
    span.at(0.0, left, bottom),
    span.at(1.0, left, bottom),
    span.at(1.0, left, top),
    span.at(0.0, left, top),
  ]
}

// The side of a viaduct: half a pier at each end, and a round arch between them.
fn arch(span: Span, left: F64) -> List<Point> {
  (start, end) = (-span.from.drop, -span.to.drop)
  var corners: List<Point> = [
    span.at(0.5, left, 0.0),
    span.at(0.0, left, 0.0),
    span.at(0.0, left, start),
    span.at(0.08, left, start),
  ]
  for step in 0..=10 {
    angle = pi * F64(step) / 10.0
    corners.push(
      span.at(0.5 - 0.42 * angle.cos(), left, max(8.2 * angle.sin() - 10.2, max(start, end)))
    )
  }

  corners.extend([span.at(0.92, left, end), span.at(1.0, left, end), span.at(1.0, left, 0.0)])
  corners
}

fn parapet(edit sketch: Sketch, span: Span, left: F64) {
  for (bottom, top, tone) in [(-0.5, 1.45, 0.86), (1.45, 1.6, 1.05)] {
    for side in [-1.0, 1.0] {
      side_face(edit sketch, side, band(span, left, bottom, top), sandstone * tone)
    }
  }

  if sketch.distance > 300.0 { return }
  for x in [5.0, 15.0] {
    walls(edit sketch, span.from.frame.moved(x, left, -0.5), bulk(0.3, 0.3, 2.6), sandstone)
    block(
      edit sketch,
      span.from.frame.moved(x, left, 2.1),
      bulk(0.37, 0.37, 0.12),
      sandstone * 1.08,
    )
  }
}

fn truss(edit sketch: Sketch, span: Span, left: F64) {
  for (foot, top) in [(0.0, 0.25), (0.5, 0.25), (0.5, 0.75), (1.0, 0.75)] {
    ends = [(foot - 0.008, 0.0), (foot + 0.008, 0.0), (top + 0.008, 6.0), (top - 0.008, 6.0)]
    girder(edit sketch, ends.map(((share, up)) => span.at(share, left, up)), iron * 0.85)
  }

  girder(edit sketch, band(span, left, 5.7, 6.3), iron)
  girder(edit sketch, band(span, left, -0.5, 0.5), iron)
}

fn girder(edit sketch: Sketch, corners: [Point], color: Color) {
  sketch.add(:polygon(sketch.camera.outline(corners), sketch.shade(color, 0.3)))
}
