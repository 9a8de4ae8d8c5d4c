// A tunnel's portal: a wall of coursed stone across the cutting, with an arch between two piers.
import ../land/dice { Dice }
import ../numbers { Point, ease, floor, map_distance, mix, ramp }
import ./color { Color, hex }
import ./lineside { begin_part }
import ./lining { farthest_light, lining }
import ./sketch { Sketch }
import ./solids { Frame, block, bulk, walls }
import ./span { Span }
import ./tunnels { bore, half_bore, soot }

const rubble = hex(0xb09c88)
const dressing = hex(0xdcc8a8)

// These are in meters. The wall is widest at its shoulders, where it meets the top of the cutting.
const foot = -0.6
const shoulder = 13.0
const course_height = 0.85
const stone_length = 1.9
const ring_width = 1.0
const pier_offset = 6.3
const cornice_level = 10.45

// From further off than this, the joints can't be made out.
const farthest_joints = 260.0

// The portal at one end of a tunnel's span. It faces forward along the line if `way` is 1, and back
// if it's -1.
pub fn draw_portal(edit sketch: Sketch, span: Span, way: F64) {
  peg = if way > 0.0 { span.to.frame } else { span.from.frame }
  frame = Frame { ..peg, along: peg.along * way }
  is_in_front = (sketch.camera.eye - frame.origin).dot(frame.along) > 0.0
  if not (is_in_front and begin_part(edit sketch, frame.origin, 28.0, :standing)) { return }
  distance = map_distance(frame.origin, sketch.camera.eye)
  portal = Portal {
    frame,
    dice: Dice { seed: 0 }.fork(span.chain),
    clarity: ease(farthest_joints, 120.0, distance),
  }

  sketch.draw_as(:portal, it => portal.draw(edit it, span, distance))
}

// `clarity` is 1 where the stones show plainly, and fades to 0 with distance.
data Portal { frame: Frame, dice: Dice, clarity: F64 }

fn Portal.draw(self, edit sketch: Sketch, span: Span, distance: F64) {
  @draw_wall(edit sketch)
  sketch.face(bore(@frame, 0.0), soot)

  // From straight in front, the walls inside are all within the mouth, so they can go over it.
  offside = (sketch.camera.eye - @frame.origin).dot(@frame.turned().along)
  if offside.abs() < half_bore and distance < farthest_light {
    for shape in take lining(span, sketch.camera) { sketch.add(shape) }
  }

  @draw_arch(edit sketch)
  far_side = if offside > 0.0 { -1.0 } else { 1.0 }
  for side in [far_side, -far_side] { @draw_pier(edit sketch, side) }
  block(
    edit sketch,
    @frame.moved(0.5, 0.0, cornice_level),
    bulk(0.5, 21.0, course_height),
    dressing,
  )
}

fn Portal.flat(self, corners: [(F64, F64)]) -> List<Point> {
  corners.map(((y, z)) => @frame.at(0.0, y, z))
}

fn Portal.mortar(self, stone: Color) -> Color { stone * mix(1.0, 0.6, @clarity) }

fn Portal.weathered(self, stone: Color, row: Int, number: Int) -> Color {
  stone * (1.0 + @clarity * @dice.at(row, number).between(0, -0.16, 0.1))
}

fn half_width(z: F64) -> F64 {
  mix(8.0, 25.0, ramp(foot, shoulder, z)) - 16.0 * ramp(shoulder, shoulder + 3.0 * course_height, z)
}

fn Portal.draw_wall(self, edit sketch: Sketch) {
  levels = [foot, shoulder, shoulder + 3.0 * course_height]
  outline = levels.map(z => (half_width(z), z)) + levels.reversed().map(z => (-half_width(z), z))
  sketch.face(@flat(outline), @mortar(rubble))
  if @clarity == 0.0 { return }
  for row in 0..19 {
    (low, high) =
      (foot + course_height * F64(row) + 0.04, foot + course_height * F64(row + 1) - 0.04)
    (below, above) = (half_width(low), half_width(high))
    count = floor(min(below, above) / stone_length - 0.5)

    // The stones at each end are cut to the wall's slope.
    for i in -count - 1..=count {
      left = stone_length * (F64(i) + 0.25 - 0.5 * F64(row % 2)) + 0.04
      right = left + stone_length - 0.08
      from = if i < -count { (-below, -above) } else { (left, left) }
      to = if i == count { (below, above) } else { (right, right) }
      corners = [(from.0, low), (to.0, low), (to.1, high), (from.1, high)]
      sketch.face(@flat(corners), @weathered(rubble, row, i))
    }
  }
}

// The ring of wedges round the mouth, on two upright jambs.
fn Portal.draw_arch(self, edit sketch: Sketch) {
  (inner, outer) = (bore(@frame, 0.0), bore(@frame, ring_width))
  for i in 1..inner.size {
    next = (i + 1) % inner.size
    wedge = [inner[i], outer[i], outer[next], inner[next]]
    sketch.face(wedge, @mortar(dressing))
    if @clarity == 0.0 { continue }
    count = if i == 1 or next == 0 { 6 } else { 2 }
    for stone in 0..count {
      (from, to) = ((F64(stone) + 0.05) / F64(count), (F64(stone) + 0.95) / F64(count))
      corners = [
        wedge[0].mix(wedge[3], from),
        wedge[1].mix(wedge[2], from),
        wedge[1].mix(wedge[2], to),
        wedge[0].mix(wedge[3], to),
      ]
      sketch.face(corners, @weathered(dressing, -i, stone))
    }
  }
}

// A pier stands out from the wall, so it shows its courses even when the wall is edge on.
fn Portal.draw_pier(self, edit sketch: Sketch, side: F64) {
  base = @frame.moved(0.45, side * pier_offset, foot)
  walls(edit sketch, base, bulk(0.45, 0.8, cornice_level - foot), @mortar(dressing))
  if @clarity == 0.0 { return }
  for row in 0..13 {
    stone = base.moved(0.0, 0.0, course_height * F64(row) + 0.04)
    walls(edit sketch, stone, bulk(0.45, 0.8, course_height - 0.08), @weathered(dressing, row, 99))
  }
}
