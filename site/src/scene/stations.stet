// A station, which has a platform on each side of the train.
import ../land/dice { Dice }
import ../railway/route { Route, Stop }
import ./color { hex, ink }
import ./cutouts { cutout_at }
import ./lineside { begin_part, frame_at }
import ./signs { Sign, draw_sign }
import ./sketch { Sketch }
import ./solids { Frame, Glazing, bulk, gabled, panel, windows }
import ./span { Span, side_face }
import ./tunnels { half_bore }

// These are in meters from the middle of the track and above the rails.
const platform_edge = 1.7
const platform_back = 13.0
const platform_height = 1.0

const livery = hex(0x1f5a48)
const cream = hex(0xfaf0d4)
const coats = [hex(0xa83c34), hex(0x34507c), hex(0xc89838), hex(0x5c6c48), hex(0x6c4c6c)]
const complexions = [hex(0xf0c8a4), hex(0xc8905c), hex(0x8c5838)]

pub fn draw_station(edit sketch: Sketch, route: Route, stop: Stop) {
  middle = frame_at(route, F64(stop.chain))
  if not sketch.begin(middle.origin, 70.0) or sketch.distance > 1500.0 { return }
  is_near = sketch.distance < 350.0
  for side in [-1.0, 1.0] {
    draw_booking_hall(edit sketch, middle.moved(-27.0 * side, 18.0 * side, -0.6))
    if not is_near { continue }
    for chain in max(route.line.first().chain, stop.chain - 3)..min(
      route.line.last().chain,
      stop.chain + 3,
    ) {
      draw_platform(edit sketch, Span(route, chain), side)
    }

    draw_name_board(edit sketch, middle.moved(-3.4 * side, 12.0 * side, platform_height), stop.name)
    dice = route.country.dice_for(:scatter).at(stop.town, if side < 0.0 { 0 } else { 1 })
    for i in -4..4 {
      draw_lamp(
        edit sketch,
        middle.moved((F64(i) * 13.0 + 5.5) * side, 12.3 * side, platform_height),
      )
      (x, y) = (F64(i) * 11.0 + dice.between(i, 2.0, 4.5), dice.between(i + 10, 9.5, 11.5))
      draw_traveler(edit sketch, middle.moved(x * side, y * side, platform_height), dice.fork(i))
    }
  }
}

// Now and then a town is too high for the line to climb to, and the train stops in the tunnel
// beneath it. All there's room for is a name on each wall.
pub fn draw_underground_station(edit sketch: Sketch, route: Route, stop: Stop) {
  if route.work_at(F64(stop.chain)) != :tunnel { return }
  for left in [-half_bore, half_bore] {
    wall = frame_at(route, F64(stop.chain)).moved(0.0, left, 2.4)
    if sketch.begin(wall.origin, 2.0) and sketch.distance < 60.0 {
      draw_sign(edit sketch, wall, name_board(stop.name))
    }
  }
}

fn draw_platform(edit sketch: Sketch, span: Span, side: F64) {
  (edge, back) = (side * platform_edge, side * platform_back)
  if not begin_part(edit sketch, span.at(0.5, edge, 0.0), 20.0, :track) { return }
  wall = [(0.0, -0.6), (1.0, -0.6), (1.0, platform_height), (0.0, platform_height)]
  side_face(edit sketch, -side, wall.map(((share, up)) => span.at(share, edge, up)), hex(0x8c6c58))
  span.strip(
    edit sketch,
    (edge + back) / 2.0,
    platform_back - platform_edge,
    platform_height,
    hex(0xc4b8a4),
  )
  span.strip(edit sketch, edge + side * 0.2, 0.4, platform_height, cream)

  paint = sketch.shade(cream, 0.5)
  fence = span.from.frame.moved(0.0, back, platform_height)
  for up in [0.2, 0.65] {
    panel(edit sketch, fence.moved(10.0, 0.0, up), 20.2, 0.07, paint)
  }

  if sketch.distance > 20.0 { return }
  draw_flagstones(edit sketch, span, side)
  for i in 0..67 {
    panel(edit sketch, fence.moved(0.3 * F64(i), 0.0, 0.0), 0.12, 0.9, paint)
  }
}

fn draw_flagstones(edit sketch: Sketch, span: Span, side: F64) {
  for i in 0..60 {
    if (i / 5 + i % 5) % 2 == 0 { continue }
    (from, left) = (F64(i / 5) / 12.0, side * (4.8 + 1.7 * F64(i % 5)) - 0.85)
    corners = [(0.0, 0.0), (1.0, 0.0), (1.0, 1.7), (0.0, 1.7)]
    flag =
      corners.map(((along, across)) => span.at(from + along / 12.0, left + across, platform_height))
    sketch.face(flag, hex(0xb8ac98))
  }
}

fn draw_booking_hall(edit sketch: Sketch, frame: Frame) {
  if not begin_part(edit sketch, frame.origin, 12.0, :formation) { return }
  size = bulk(9.0, 4.0, 5.6)
  gabled(edit sketch, frame, size, hex(0xc07858), hex(0x566078))
  windows(edit sketch, frame, size, Glazing { count: 6, sill: 2.6, width: 1.1, height: 1.9 })
}

fn draw_name_board(edit sketch: Sketch, frame: Frame, name: Str) {
  if not begin_part(edit sketch, frame.origin, 2.0, :standing) { return }
  for x in [-1.5, 1.5] {
    panel(edit sketch, frame.moved(x, 0.0, 0.0), 0.09, 1.2, sketch.shade(livery, 0.3))
  }

  draw_sign(edit sketch, frame.moved(0.0, 0.0, 1.1), name_board(name))
}

fn name_board(name: Str) -> Sign {
  Sign { text: name.upper_ascii(), width: 3.5, height: 0.6, board: livery, letters: cream }
}

fn draw_lamp(edit sketch: Sketch, frame: Frame) {
  if not begin_part(edit sketch, frame.origin, 3.0, :standing) { return }
  lamp = cutout_at(sketch.camera, frame.origin, 3.4) else return
  iron = sketch.shade(livery, 0.2)
  sketch.add(lamp.polygon([(-0.025, 0.0), (0.025, 0.0), (0.008, 0.85), (-0.008, 0.85)], iron))
  sketch.add(lamp.polygon([(-0.065, 0.95), (0.065, 0.95), (0.0, 1.01)], iron))
  glass = ink(hex(0xd8e0dc).mix(hex(0xffe8a8), sketch.daylight.darkness))
  sketch.add(lamp.polygon([(-0.028, 0.84), (0.028, 0.84), (0.05, 0.95), (-0.05, 0.95)], glass))
  sketch.add(lamp.glow(0.0, 0.9, 0.9, ink(hex(0xffc870), opacity: 0.6 * sketch.daylight.darkness)))
}

fn draw_traveler(edit sketch: Sketch, frame: Frame, dice: Dice) {
  if not begin_part(edit sketch, frame.origin, 1.0, :standing) { return }
  figure = cutout_at(sketch.camera, frame.origin, dice.between(0, 1.55, 1.85)) else return
  (coat, dark) =
    (sketch.shade(coats[dice.below(1, coats.size)], 0.6), sketch.shade(hex(0x34302c), 0.4))
  skin = sketch.shade(complexions[dice.below(2, complexions.size)], 0.7)
  sketch.add(figure.stroke([(-0.05, 0.0), (-0.03, 0.4), (0.03, 0.4), (0.05, 0.0)], 0.055, dark))
  sketch.add(
    figure.polygon([(-0.14, 0.28), (0.14, 0.28), (0.115, 0.78), (0.0, 0.84), (-0.115, 0.78)], coat)
  )
  sketch.add(figure.oval(0.0, 0.89, 0.055, 0.066, skin))
  sketch.add(figure.oval(0.0, 0.94, 0.1, 0.013, dark))
  sketch.add(figure.oval(0.0, 0.96, 0.055, 0.032, dark))
  suitcase = [(0.18, 0.0), (0.48, 0.0), (0.48, 0.22), (0.18, 0.22)]
  if dice.throw(3) < 0.6 {
    sketch.add(figure.polygon(suitcase, sketch.shade(hex(0x8c5c34), 0.5)))
  }
}
