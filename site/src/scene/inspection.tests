// Ways to look at a picture without a canvas.
import ../numbers { Point, point }
import ./camera { Camera, Pixel }
import ./color { Ink }
import ./daylight { Daylight }
import ./shapes { Shape }
import ./sketch { Sketch }

// An empty sketch at noon, from any spot and toward any other.
pub fn sketch_from(eye: Point, toward: Point) -> Sketch {
  forward = point(toward.x - eye.x, toward.y - eye.y, 0.0).normalize_or_zero()
  camera = Camera { eye, forward, focal: 900.0, width: 1200.0, height: 700.0, horizon: 350.0 }
  Sketch { camera, daylight: Daylight(12.0) }
}

// Stone, iron and wood are all `warm`. `blank` is where nothing has been painted.
pub type Tint = blank | black | green | warm | other

// The color that ends up in front of a place, once all the flat faces have been painted in order.
pub fn tint_at(shapes: [Shape], camera: Camera, place: Point) -> Tint {
  ink = ink_at(shapes, camera, place) else return :blank
  (red, green, blue) = (ink >> 24, (ink >> 16) & 0xff, (ink >> 8) & 0xff)
  if red + green + blue < 70 { return :black }
  if green > max(red, blue) { :green } else if red > max(green, blue) { :warm } else { :other }
}

pub fn ink_at(shapes: [Shape], camera: Camera, place: Point) -> Ink? {
  spot = camera.project(place) else panic("that place is behind the camera")
  for shape in reverse shapes {
    match shape {
      :polygon(outline, ink) | :facet(outline, ink) if is_inside(outline, spot) => return ink
      :surround(outline, ink) if not is_inside(outline, spot) => return ink
      else => {}
    }
  }

  none
}

fn is_inside(outline: [Pixel], spot: Pixel) -> Bool {
  var crossings = 0
  for i, from in outline {
    to = outline[(i + 1) % outline.size]
    if (from.y > spot.y) == (to.y > spot.y) { continue }
    if spot.x < from.mix(to, (spot.y - from.y) / (to.y - from.y)).x { crossings += 1 }
  }

  crossings % 2 == 1
}
