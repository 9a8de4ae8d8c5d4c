// Telegraph poles and distance posts, which stand on both sides of the line.
import ../numbers { Point, point }
import ../railway/distance_posts { DistancePost }
import ../railway/route { Route }
import ../railway/survey { meters }
import ./color { hex }
import ./cutouts { cutout_at }
import ./lineside { begin_part, frame_at }
import ./signs { Sign, draw_sign }
import ./sketch { Sketch }
import ./solids { Frame, bulk, walls }

// These are in chains.
const pole_spacing = 3
const farthest_pole = 30

const pole_offset = 8.5
const wire_heights = [4.5, 4.9, 5.3]
const wire_sag = 0.9
const creosote = hex(0x5a4436)

pub fn draw_telegraph(edit sketch: Sketch, route: Route, near: Int) {
  for chain in near - farthest_pole..near + farthest_pole {
    if not has_pole(route, chain) { continue }
    for left in [-pole_offset, pole_offset] {
      frame = frame_at(route, F64(chain)).moved(0.0, left, 0.0)
      peg = route.line.peg(chain)
      draw_pole(edit sketch, frame, meters(peg.ground - peg.rail).clamp(-3.3, 0.7))
      if not has_pole(route, chain + pole_spacing) { continue }
      next = frame_at(route, F64(chain + pole_spacing)).at(0.0, left, 0.0)
      draw_wires(edit sketch, frame.origin, next)
    }
  }
}

// The wires go by cable over bridges, and through tunnels and stations.
fn has_pole(route: Route, chain: Int) -> Bool {
  chain % pole_spacing == 0
    and route.line.first().chain < chain < route.line.last().chain
    and route.work_at(F64(chain)) is not :bridge | :tunnel
    and route.stops.all(stop => (stop.chain - chain).abs() > 3)
}

fn draw_pole(edit sketch: Sketch, frame: Frame, ground: F64) {
  if not begin_part(edit sketch, frame.origin, 1.0, :standing) { return }
  walls(edit sketch, frame.moved(0.0, 0.0, ground), bulk(0.09, 0.09, 5.6 - ground), creosote)
  for height in wire_heights {
    walls(edit sketch, frame.moved(0.0, 0.0, height - 0.2), bulk(0.04, 0.7, 0.08), creosote)
    if sketch.distance > 60.0 { continue }
    for end in [-0.6, 0.6] {
      insulator = cutout_at(sketch.camera, frame.at(0.0, end, height - 0.06), 0.07) else continue
      sketch.add(insulator.oval(0.0, 0.0, 0.7, 1.0, sketch.shade(hex(0xffffff), 0.7)))
    }
  }
}

fn draw_wires(edit sketch: Sketch, from: Point, to: Point) {
  if not begin_part(edit sketch, from.mix(to, 0.5), 32.0, :standing) { return }
  for height in wire_heights {
    path = List.filled_by(41, i => {
      share = F64(i) / 40.0
      from.mix(to, share) + point(0.0, 0.0, height - 4.0 * wire_sag * share * (1.0 - share))
    })

    width = min(1.2, 50.0 / max(1.0, sketch.distance))
    sketch.add(
      :stroke(
        path.filter_map(place => sketch.camera.project(place)),
        width,
        sketch.shade(hex(0x38343c), 0.2),
      )
    )
  }
}

pub fn draw_distance_post(edit sketch: Sketch, route: Route, post: DistancePost) {
  // A post stands well back where there's room, so that it stays in the window long enough to read.
  offset = if route.work_at(post.chain()) is :bridge | :tunnel { 4.1 } else { 7.5 }

  // One that's a few steps from where the train stops is shorter, or it would hide the station's
  // name.
  is_before_name = route.stops.any(stop => 0.0 < (post.chain() - F64(stop.chain)).abs() < 0.25)
  height = if is_before_name { 2.2 } else { 2.7 }
  for left in [-offset, offset] {
    frame = frame_at(route, post.chain()).moved(0.0, left, -0.6)
    if not begin_part(edit sketch, frame.origin, 1.0, :standing) { continue }
    walls(edit sketch, frame.moved(0.0, 0.0, -0.6), bulk(0.045, 0.045, height + 0.6), hex(0xf4f0e4))
    plate = Sign {
      text: "{post.number}",
      width: 0.13 * offset,
      height: 0.09 * offset,
      board: hex(0xf6d04c),
      letters: hex(0x201c18),
    }

    draw_sign(edit sketch, frame.moved(0.0, 0.0, height), plate)
  }
}
