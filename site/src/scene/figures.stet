// Draws the landmarks, and says where each is in the picture.
import ../land/landmarks { Kind, Landmark, ground_plan }
import ../numbers { point }
import ./camera { Camera, Pixel }
import ./monuments { draw_monument, stature }
import ./sketch { Sketch }
import ./solids { Frame }
import ./terrain { Terrain }

// This is in meters.
pub table farthest_drawn(kind: Kind) -> F64 {
  :peak => 11_500.0
  else  => 8500.0
}

// A landmark that's drawn, though it may be hidden or out of the window. `distance` is in meters.
// One that `is_close` may be in the window though its `foot` and its `top` aren't.
pub data Figure {
  landmark: Landmark,
  foot: Pixel,
  top: Pixel,
  distance: F64,
  is_close: Bool = false,
}

// A building is close if it's drawn this many pixels high or long.
pub fn close_size(camera: Camera) -> F64 { min(camera.width, camera.height) / 4.0 }

// Where its upper third begins.
pub fn Figure.upper(self) -> Pixel { @top.mix(@foot, 0.33) }

pub fn draw_landmark(
  edit sketch: Sketch,
  landmark: Landmark,
  terrain: Terrain,
  hours: F64,
) -> Figure? {
  (x, y) = (F64(landmark.x), F64(landmark.y))
  if not sketch.begin(point(x, y, 0.0), 120.0) { return none }
  distance = sketch.distance
  if distance > farthest_drawn(landmark.kind) { return none }

  // Far buildings are drawn larger than life, as the eye picks them out.
  origin = point(x, y, max(0.0, try terrain.height_at(x, y)))
  frame = Frame { origin, along: point(1.0, 0.0, 0.0), scale: 1.0 + distance / 2200.0 }
  sketch.draw_as(
    :landmark(landmark.plot),
    it => draw_monument(edit it, landmark.kind, frame, hours),
  )

  (camera, (west, east, _)) = (sketch.camera, ground_plan(landmark.kind))
  size = max(stature(landmark.kind), west + east) * frame.scale * camera.focal / distance
  is_close = size >= close_size(camera)
  if not is_close and camera.project(origin) is none { return none }
  top = camera.toward(frame.at(0.0, 0.0, stature(landmark.kind)))
  Figure { landmark, foot: camera.toward(origin), top, distance, is_close }
}
