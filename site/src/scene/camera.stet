// Perspective. The camera is always level, and looks up or down by moving the horizon, so upright
// things stay upright.
import vectors { Vec2 }
import ../numbers { Point, point }

pub type Pixel = Vec2<F64>

pub fn pixel(x: F64, y: F64) -> Pixel { Pixel { x, y } }

const nearest = 0.02

// `forward` is level and has a length of 1. A meter is `focal` pixels long when it's a meter away.
pub data Camera { eye: Point, forward: Point, focal: F64, width: F64, height: F64, horizon: F64 }

// A place as the camera has it: x is to the right, y is straight ahead and z is up.
pub fn Camera.relative(self, place: Point) -> Point {
  east = place.x - @eye.x
  north = place.y - @eye.y
  point(
    east * @forward.y - north * @forward.x,
    east * @forward.x + north * @forward.y,
    place.z - @eye.z,
  )
}

pub fn Camera.flatten(self, relative: Point) -> Pixel {
  scale = @focal / relative.y
  pixel(@width / 2.0 + relative.x * scale, @horizon - relative.z * scale)
}

// Returns none for a place that's behind the camera.
pub fn Camera.project(self, place: Point) -> Pixel? {
  relative = @relative(place)
  if relative.y < nearest { none } else { @flatten(relative) }
}

// Where a place is in the picture. If it's behind the camera, that's far off to its own side.
pub fn Camera.toward(self, place: Point) -> Pixel {
  relative = @relative(place)
  @flatten(Point { ..relative, y: max(relative.y, nearest) })
}

// The picture's own outline, counterclockwise.
pub fn Camera.bounds(self) -> List<Pixel> {
  [pixel(0.0, @height), pixel(@width, @height), pixel(@width, 0.0), pixel(0.0, 0.0)]
}

// Whether anything within `radius` of a place on the map might be in the picture.
pub fn Camera.may_see(self, place: Point, radius: F64) -> Bool {
  relative = @relative(place)
  spread = @width / 2.0 / @focal
  relative.x.abs() - radius <= (relative.y + radius) * spread
}

// The outline of as much of a polygon as is in front of the camera.
pub fn Camera.outline(self, corners: [Point]) -> List<Pixel> {
  var outline = List<Pixel>()
  var previous = @relative(corners[corners.size - 1])
  for corner in corners {
    current = @relative(corner)
    if (previous.y < nearest) != (current.y < nearest) {
      outline.push(
        @flatten(previous.mix(current, (nearest - previous.y) / (current.y - previous.y)))
      )
    }

    if current.y >= nearest { outline.push(@flatten(current)) }
    previous = current
  }

  outline
}
