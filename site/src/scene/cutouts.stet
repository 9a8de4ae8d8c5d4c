// Things that look the same from every side are drawn as flat cutouts that face the camera.
import ../numbers { Point }
import ./camera { Camera, Pixel, pixel }
import ./color { Ink }
import ./shapes { Shape }

// Where a cutout goes in the picture. Its own units run right and up from its foot, and `scale`
// turns them into pixels. A negative scale flips it.
pub data Cutout { foot: Pixel, scale: Pixel }

// A cutout whose unit is `size` meters. Returns none if it's behind the camera or far off to one
// side.
pub fn cutout_at(camera: Camera, foot: Point, size: F64) -> Cutout? {
  relative = camera.relative(foot)
  if relative.y < 0.3 * size or not camera.may_see(foot, size) { return none }
  scale = size * camera.focal / relative.y
  Cutout { foot: camera.flatten(relative), scale: pixel(scale, scale) }
}

pub fn Cutout.at(self, x: F64, y: F64) -> Pixel {
  pixel(@foot.x + x * @scale.x, @foot.y - y * @scale.y)
}

pub fn Cutout.pixels(self) -> F64 { @scale.y.abs() }

pub fn Cutout.polygon(self, corners: [(F64, F64)], ink: Ink) -> Shape {
  :polygon(corners.map(((x, y)) => @at(x, y)), ink)
}

pub fn Cutout.oval(self, x: F64, y: F64, width: F64, height: F64, ink: Ink) -> Shape {
  :oval(@at(x, y), pixel(width * @pixels(), height * @pixels()), ink)
}

pub fn Cutout.glow(self, x: F64, y: F64, radius: F64, ink: Ink) -> Shape {
  :glow(@at(x, y), pixel(radius * @pixels(), radius * @pixels()), ink)
}

pub fn Cutout.stroke(self, path: [(F64, F64)], width: F64, ink: Ink) -> Shape {
  :stroke(path.map(((x, y)) => @at(x, y)), width * @pixels(), ink)
}
