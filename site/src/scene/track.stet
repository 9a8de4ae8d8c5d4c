// Draws the line, a span at a time, with whatever work the survey chose for each.
import ../numbers { Point, map_distance }
import ../railway/earthworks { ballast_depth }
import ../railway/route { Route, rail_point }
import ./bridges { draw_bridge }
import ./color { hex }
import ./lineside { begin_part }
import ./portals { draw_portal }
import ./sketch { Sketch }
import ./span { End, Span, side_face }

// These are in meters.
const farthest_works = 3200.0
const farthest_rails = 450.0
const farthest_sleepers = 70.0
const half_bank = 4.2
const bank_spread = 1.6

pub fn draw_line(edit sketch: Sketch, route: Route) {
  // Each span that's drawn has the work of its own peg, and isn't in a tunnel.
  claim before draw_span(_, span) {
    span.work != :tunnel
      and any peg in route.line.pegs { peg.chain == span.chain and peg.work() == span.work }
  }

  for peg in route.line.pegs[..route.line.pegs.size - 1] {
    if not sketch.begin(rail_point(peg), 45.0) or sketch.distance > farthest_works { continue }
    span = Span(route, peg.chain)
    if span.work != :tunnel {
      draw_span(edit sketch, span)
      continue
    }

    if route.work_at(F64(peg.chain) - 1.0) != :tunnel { draw_portal(edit sketch, span, -1.0) }

    if route.work_at(F64(peg.chain) + 1.0) != :tunnel { draw_portal(edit sketch, span, 1.0) }
  }
}

fn draw_span(edit sketch: Sketch, span: Span) {
  claim before draw_bridge(_, drawn) { identical(drawn, span) and span.work == :bridge }
  claim before draw_bank(_, drawn) { identical(drawn, span) and span.work != :bridge }
  claim if span.work == :bridge and (old sketch).camera.may_see(span.at(0.5, 0.0, 0.0), 28.0) {
    draw_bridge called
  }

  middle = span.at(0.5, 0.0, 0.0)
  if not begin_part(edit sketch, middle, 28.0, :formation) { return }
  if span.work == :bridge {
    draw_bridge(edit sketch, span)
  } else if max(span.from.drop, span.to.drop) > ballast_depth {
    draw_bank(edit sketch, span)
  }

  distance = map_distance(middle, sketch.camera.eye)
  if distance > farthest_rails or not begin_part(edit sketch, middle, 12.0, :track) { return }
  span.strip(edit sketch, 0.0, 5.4, -0.3, hex(0x9c9084))
  if distance < farthest_sleepers { draw_sleepers(edit sketch, span) }
  for left in [-0.72, 0.72] { span.strip(edit sketch, left, 0.07, 0.0, hex(0x585460)) }
}

fn shoulder(end: End, side: F64) -> Point { end.frame.at(0.0, side * half_bank, -ballast_depth) }

fn toe(end: End, side: F64) -> Point {
  drop = max(end.drop, ballast_depth + 0.1)
  end.frame.at(0.0, side * (half_bank + bank_spread * drop), -drop)
}

fn draw_bank(edit sketch: Sketch, span: Span) {
  grass = hex(0x78a04a) * (0.95 + 0.025 * F64(span.chain * 7 % 5))
  for side in span.sides(sketch.camera.eye) {
    slope = [
      toe(span.from, side),
      toe(span.to, side),
      shoulder(span.to, side),
      shoulder(span.from, side),
    ]
    side_face(edit sketch, side, slope, grass)
  }

  span.strip(edit sketch, 0.0, 2.0 * half_bank, -ballast_depth, grass)
}

fn draw_sleepers(edit sketch: Sketch, span: Span) {
  for i in 0..20 {
    (from, to) = (F64(i) / 20.0, (F64(i) + 0.3) / 20.0)
    corners = [(from, -1.3), (to, -1.3), (to, 1.3), (from, 1.3)]
    sketch.face(corners.map(((share, left)) => span.at(share, left, -0.2)), hex(0x5c4838))
  }
}
