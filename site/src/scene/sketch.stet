// A picture of the country while it's being made. Things are added in any order, each with its
// distance, and are painted from the farthest to the nearest.
import ../land/plots { Plot }
import ../numbers { Point, floor, map_distance, point }
import ./camera { Camera }
import ./color { Color, Ink, ink }
import ./daylight { Daylight }
import ./detail { full_detail }
import ./shapes { Shape }

// A landmark is drawn clearer than life, as the eye picks it out.
const landmark_haziness = 0.45

// What a shape is a part of. Scenery, such as a tree or a house, never counts as hiding a landmark.
// The `train` is seen from outside, and the `tunnel` and the `compartment` from inside.
pub type Role = scenery | landmark(Plot) | ground | portal | tunnel | train | compartment

// Shapes are sorted by `depth`, which is in centimeters. Those of one depth keep their order.
pub data Layer { depth: Int, shape: Shape, role: Role = :scenery }

pub fn Layer.distance(self) -> F64 { F64(@depth) / 100.0 }

pub type Sketch {
  pub camera: Camera,
  pub readonly daylight: Daylight,
  pub readonly detail: F64,
  // How far away the thing that's being added is, in meters.
  pub distance: F64 = 0.0,
  role: Role = :scenery,
  pub layers: List<Layer> = [],
  pub reflections: List<Layer> = [],
}

pub fn Sketch.new(camera: Camera, daylight: Daylight, detail: F64 = full_detail) -> Sketch {
  Sketch { camera, daylight, detail }
}

// Gives a role to all that `draw` adds. Anything else is scenery.
pub fn Sketch.draw_as(edit self, role: Role, draw: fn(edit Sketch)) {
  outer = replace(edit @role, role)
  draw(edit self)
  @role = outer
}

pub fn Sketch.add(edit self, take shape: Shape) { @add_as(@role, shape) }

pub fn Sketch.add_as(edit self, role: Role, take shape: Shape) {
  @layers.push(Layer { depth: floor(@distance * 100.0), shape, role })
}

pub fn Sketch.add_reflection(edit self, take shape: Shape) {
  @reflections.push(Layer { depth: floor(@distance * 100.0), shape })
}

pub fn sort_far_to_near(edit layers: List<Layer>) { layers.sort_by(layer => -layer.depth) }

pub fn far_to_near(take layers: List<Layer>) -> List<Shape> {
  sort_far_to_near(edit layers)
  var shapes = List<Shape>()
  for layer in take layers { shapes.push(take layer.shape) }
  shapes
}

// Begins a thing that stands at this place, and returns whether any of it might be in the picture.
pub fn Sketch.begin(edit self, place: Point, radius: F64) -> Bool {
  @distance = map_distance(place, @camera.eye)
  @camera.may_see(place, radius)
}

pub fn Sketch.shade(self, color: Color, exposure: F64) -> Ink {
  haziness = if @role is :landmark(_) { landmark_haziness } else { 1.0 }
  ink(@daylight.shade(color, exposure, @distance * haziness))
}

// The ink for a flat face whose corners run counterclockwise, or none if it's seen from behind.
pub fn Sketch.face_ink(self, corners: [Point], color: Color) -> Ink? {
  normal = (corners[1] - corners[0]).cross(corners[2] - corners[0])
  if normal.dot(@camera.eye - corners[0]) <= 0.0 { return none }
  facing = normal.dot(@daylight.light) / normal.length()

  // A wall that's turned from the sun still catches some light off the ground.
  @shade(color, if normal.z.abs() < 1e-6 { 0.45 + 0.5 * facing } else { facing })
}

pub fn Sketch.face(edit self, corners: [Point], color: Color) {
  shaded = @face_ink(corners, color) else return
  outline = @camera.outline(corners)
  if not outline.is_empty() { @add(:facet(outline, shaded)) }
}

// Mirrors a face in the water.
pub fn Sketch.reflect(edit self, corners: [Point], shaded: Ink) {
  mirrored = corners.map(corner => point(corner.x, corner.y, -corner.z)).reversed()
  @add_reflection(:facet(@camera.outline(mirrored), shaded))
}
