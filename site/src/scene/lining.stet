// The stonework inside a tunnel, as the light from the train's windows shows it.
import math { pi }
import ../land/dice { Dice }
import ../numbers { ease, map_distance, mix }
import ./camera { Camera, Pixel }
import ./color { Color, hex, ink }
import ./shapes { Shape }
import ./span { Span }
import ./tunnels { half_bore, soot, springing }

const stone = hex(0x625242)
const stones_per_chain = 16

// These are in meters from the passenger. Beyond the first, only whole courses can be made out.
const farthest_stones = 36.0
pub const farthest_light = 110.0

// The joints between the courses of one wall, as meters out from the rails' middle and up. They
// stop short of the crown, which is black with soot.
const joints: List<(F64, F64)> = List.filled_by(18, i => {
  angle = F64(max(0, i - 9)) * pi / 24.0
  (half_bore * angle.cos(), mix(-0.6, springing, F64(min(i, 9)) / 9.0) + half_bore * angle.sin())
})

// Both walls of one span of a tunnel.
pub fn lining(span: Span, camera: Camera) -> List<Shape> {
  var shapes = List<Shape>()
  for side in span.sides(camera.eye) {
    if not camera.may_see(span.at(0.5, side * half_bore, 0.0), 13.0) { continue }
    for number in 0..joints.size - 1 { Course { span, side, number }.lay(edit shapes, camera) }
  }

  shapes
}

data Course { span: Span, side: F64, number: Int }

fn Course.lay(self, edit shapes: List<Shape>, camera: Camera) {
  dice = Dice { seed: u32(@number) }.at(@span.chain, if @side < 0.0 { 0 } else { 1 })
  distance = map_distance(@span.at(0.5, 0.0, 0.0), camera.eye)
  is_near = distance < farthest_stones
  ground = @shade(distance, if is_near { 0.3 } else { dice.between(0, 0.65, 0.9) })
  shapes.push(:facet(@outline(camera, 0.0, 1.0, 0.0), ink(ground)))
  if not is_near { return }

  // Every other course starts with half a stone.
  for i in 0..=stones_per_chain {
    start = F64(i) - 0.5 * F64(@number % 2)
    from = max(0.0, (start + 0.015) / F64(stones_per_chain))
    to = min(1.0, (start + 0.985) / F64(stones_per_chain))
    middle = @span.at((from + to) / 2.0, @side * joints[@number].0, 0.0)
    if from >= to or not camera.may_see(middle, 1.2) { continue }
    color = @shade(map_distance(middle, camera.eye), dice.between(i, 0.62, 1.0))
    shapes.push(:polygon(@outline(camera, from, to, 0.04), ink(color)))
  }
}

// The walls are black with damp at the foot, and with smoke overhead.
fn Course.shade(self, distance: F64, paleness: F64) -> Color {
  height = joints[@number].1
  cleanness = mix(0.1, 1.0, ease(0.3, 1.2, height) * ease(6.8, 4.4, height))
  light = ease(farthest_light, -40.0, distance) * 1.25
  soot.mix(stone, paleness * cleanness * light)
}

// The part between two shares of the span, less a share of its height at the top and the bottom.
fn Course.outline(self, camera: Camera, from: F64, to: F64, inset: F64) -> List<Pixel> {
  (low, high) = (joints[@number], joints[@number + 1])
  corners = [(from, inset), (to, inset), (to, 1.0 - inset), (from, 1.0 - inset)].map(
    ((along, up)) => {
      @span.at(along, @side * mix(low.0, high.0, up), mix(low.1, high.1, up))
    }
  )

  if @side > 0.0 { camera.outline(corners) } else { camera.outline(corners.reversed()) }
}
