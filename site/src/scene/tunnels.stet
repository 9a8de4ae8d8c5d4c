// Tunnels, from inside.
import math { pi }
import ../numbers { Point, floor }
import ../railway/route { Route }
import ./camera { Camera }
import ./color { hex, ink }
import ./cutouts { cutout_at }
import ./lineside { frame_at }
import ./lining { lining }
import ./shapes { Shape }
import ./solids { Frame }
import ./span { Span }

pub const soot = hex(0x0e0b0b)
pub const half_bore = 4.2

// The arch springs from the walls this many meters above the rails.
pub const springing = 3.6

// From further inside than this many chains, a tunnel's mouth is out of sight.
const daylight_reach = 9

// The outline of the bore, across the line, and `extra` meters larger all round.
pub fn bore(frame: Frame, extra: F64) -> List<Point> {
  radius = half_bore + extra
  var corners: List<Point> = [frame.at(0.0, -radius, -0.6), frame.at(0.0, radius, -0.6)]
  for step in 0..=12 {
    angle = pi * F64(step) / 12.0
    corners.push(frame.at(0.0, radius * angle.cos(), springing + radius * angle.sin()))
  }

  corners
}

// The peg at the mouth that a passenger inside is looking toward, if it's near enough to see.
pub fn mouth_in_sight(route: Route, chain: F64, camera: Camera) -> Int? {
  pegs = List.filled_by(2 * daylight_reach, i => floor(chain) - daylight_reach + 1 + i)
  mouths = pegs.filter(peg => {
    (route.work_at(F64(peg)) == :tunnel) != (route.work_at(F64(peg - 1)) == :tunnel)
      and camera.may_see(route.place_at(F64(peg)), half_bore)
  })

  mouths.min_by(peg => floor(100.0 * (F64(peg) - chain).abs()))
}

// The darkness round a passenger who's inside, with its walls and their lamps.
pub fn inside(route: Route, chain: F64, camera: Camera) -> List<Shape> {
  opening = mouth_in_sight(route, chain, camera)
    .map(peg => camera.outline(bore(frame_at(route, F64(peg)), 0.0)))
  var shapes: List<Shape> = [:surround(opening else [], ink(soot))]
  for peg in spans_round(route, floor(chain)) {
    shapes.append(lining(Span(route, peg), camera))
    for side in [-half_bore, half_bore] {
      place = frame_at(route, F64(peg) + 0.5).at(0.0, side, 3.2)
      lamp = cutout_at(camera, place, 2.4) else continue
      shapes.push(lamp.glow(0.0, 0.0, 1.0, ink(hex(0xe89038), opacity: 0.6)))
      shapes.push(lamp.oval(0.0, 0.0, 0.04, 0.03, ink(hex(0xffe6b0))))
    }
  }

  shapes
}

// The pegs of her own tunnel that are near enough to see, with the farthest first.
fn spans_round(route: Route, own: Int) -> List<Int> {
  var pegs: List<Int> = [own]
  for way in [-1, 1] {
    for step in 1..=5 {
      peg = own + way * step
      if peg < route.line.first().chain or route.work_at(F64(peg)) != :tunnel { break }
      pegs.push(peg)
    }
  }

  pegs.sorted_by(peg => -(peg - own).abs())
}
