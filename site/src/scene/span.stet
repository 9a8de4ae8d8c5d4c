// One chain of the line, from a peg to the next.
import ../numbers { Point }
import ../railway/line { Work }
import ../railway/route { Route }
import ../railway/survey { meters }
import ./color { Color }
import ./lineside { frame_at }
import ./sketch { Sketch }
import ./solids { Frame }

// Each end's `drop` is how far the ground or the water is below its rails.
pub data End { frame: Frame, drop: F64 }
pub data Span { chain: Int, work: Work, is_over_water: Bool, from: End, to: End }

pub fn Span.new(route: Route, chain: Int) -> Span {
  peg = route.line.peg(chain)
  (from, to) = (End(route, chain), End(route, chain + 1))
  Span { chain, work: peg.work(), is_over_water: peg.ground < 0, from, to }
}

fn End.new(route: Route, chain: Int) -> End {
  peg = route.line.peg(chain)
  End { frame: frame_at(route, F64(chain)), drop: meters(peg.rail - max(0, peg.ground)) }
}

// A place that's a share of the way along the span, and some meters left of and above the rails.
pub fn Span.at(self, share: F64, left: F64, up: F64) -> Point {
  @from.frame.at(0.0, left, up).mix(@to.frame.at(0.0, left, up), share)
}

// The span's two sides, 1 for the left and -1 for the right, with the farther from `eye` first.
pub fn Span.sides(self, eye: Point) -> List<F64> {
  is_on_left = (eye - @at(0.5, 0.0, 0.0)).dot(@at(0.5, 1.0, 0.0) - @at(0.5, 0.0, 0.0)) > 0.0
  if is_on_left { [-1.0, 1.0] } else { [1.0, -1.0] }
}

// A level strip that runs the span's length, with its middle at `left`.
pub fn Span.strip(self, edit sketch: Sketch, left: F64, width: F64, up: F64, color: Color) {
  (low, high) = (left - width / 2.0, left + width / 2.0)
  sketch.face([@at(0.0, low, up), @at(1.0, low, up), @at(1.0, high, up), @at(0.0, high, up)], color)
}

// A face on one side of the line. The corners are in the order that's counterclockwise on the
// right.
pub fn side_face(edit sketch: Sketch, side: F64, corners: [Point], color: Color) {
  if side < 0.0 { sketch.face(corners, color) } else { sketch.face(corners.reversed(), color) }
}
