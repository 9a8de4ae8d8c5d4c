// The blocks, roofs and towers that everything built is made of.
import math { pi, tau }
import ../numbers { Point, point }
import ./color { Color, Ink, hex, ink }
import ./sketch { Sketch }

// A building's own axes: x is `along` it, y is to the left of that, and z is up.
pub data Frame { origin: Point, along: Point, scale: F64 = 1.0 }

pub fn Frame.at(self, x: F64, y: F64, z: F64) -> Point {
  point(
    @origin.x + (x * @along.x - y * @along.y) * @scale,
    @origin.y + (x * @along.y + y * @along.x) * @scale,
    @origin.z + (x * @along.z + z) * @scale,
  )
}

pub fn Frame.moved(self, x: F64, y: F64, z: F64) -> Frame { Frame { ..self, origin: @at(x, y, z) } }

// The same frame, after a quarter turn to the left.
pub fn Frame.turned(self) -> Frame { Frame { ..self, along: point(-@along.y, @along.x, 0.0) } }

// Half a block's length, half its width, and its whole height.
pub data Bulk { x: F64, y: F64, z: F64 }

pub fn bulk(x: F64, y: F64, z: F64) -> Bulk { Bulk { x, y, z } }

pub fn walls(edit sketch: Sketch, frame: Frame, size: Bulk, color: Color) {
  plan = [(-size.x, -size.y), (size.x, -size.y), (size.x, size.y), (-size.x, size.y)]
  for i in 0..4 {
    ((x, y), (next_x, next_y)) = (plan[i], plan[(i + 1) % 4])
    (from, to) = (frame.at(x, y, 0.0), frame.at(next_x, next_y, 0.0))
    sketch.face([from, to, frame.at(next_x, next_y, size.z), frame.at(x, y, size.z)], color)
  }
}

pub fn block(edit sketch: Sketch, frame: Frame, size: Bulk, color: Color) {
  walls(edit sketch, frame, size, color)
  plan = [(-size.x, -size.y), (size.x, -size.y), (size.x, size.y), (-size.x, size.y)]
  sketch.face(plan.map(((x, y)) => frame.at(x, y, size.z)), color)
}

// Four walls under a pitched roof.
pub fn gabled(edit sketch: Sketch, frame: Frame, size: Bulk, wall: Color, roof: Color) {
  ridge = size.z + 0.95 * size.y
  for way in [-1.0, 1.0] {
    (x, y) = (way * size.x, way * size.y)
    (foot, eave) = (frame.at(x, -y, 0.0), frame.at(x, -y, size.z))
    sketch.face([frame.at(-x, -y, 0.0), foot, eave, frame.at(-x, -y, size.z)], wall)
    sketch.face(
      [foot, frame.at(x, y, 0.0), frame.at(x, y, size.z), frame.at(x, 0.0, ridge), eave],
      wall,
    )
  }

  for way in [-1.0, 1.0] {
    (x, y, z) = (way * (size.x + 0.3), way * (size.y + 0.4), size.z - 0.3)
    sketch.face(
      [frame.at(-x, -y, z), frame.at(x, -y, z), frame.at(x, 0.0, ridge), frame.at(-x, 0.0, ridge)],
      roof,
    )
  }
}

// A tower with several sides, whose radius goes from `foot` to `top`. With a top of 0 it's a spire.
pub data Taper { sides: Int, foot: F64, top: F64, height: F64 }

pub fn tower(edit sketch: Sketch, frame: Frame, taper: Taper, color: Color) {
  step = tau / F64(taper.sides)
  for i in 0..taper.sides {
    (from, to) = (pi / 4.0 + F64(i) * step, pi / 4.0 + F64(i + 1) * step)
    corners = [
      (from, taper.foot, 0.0),
      (to, taper.foot, 0.0),
      (to, taper.top, taper.height),
      (from, taper.top, taper.height),
    ]
    sketch.face(
      corners.map(((angle, radius, z)) => frame.at(radius * angle.cos(), radius * angle.sin(), z)),
      color,
    )
  }
}

// An upright rectangle along a frame, whose bottom edge is centered on its origin.
pub fn panel(edit sketch: Sketch, frame: Frame, width: F64, height: F64, paint: Ink) {
  x = width / 2.0
  corners = [
    frame.at(-x, 0.0, 0.0),
    frame.at(x, 0.0, 0.0),
    frame.at(x, 0.0, height),
    frame.at(-x, 0.0, height),
  ]
  sketch.add(:polygon(sketch.camera.outline(corners), paint))
}

// A row of windows, each `width` by `height`, whose sills are at one level.
pub data Glazing { count: Int, sill: F64, width: F64, height: F64 }

// Puts windows in whichever of a block's two long walls faces the camera. They light up at night.
pub fn windows(edit sketch: Sketch, frame: Frame, size: Bulk, row: Glazing) {
  offside = (sketch.camera.eye - frame.origin).dot(frame.turned().along)
  if offside.abs() <= size.y * frame.scale { return }
  unlit = sketch.daylight.shade(hex(0x34404e), 0.2, sketch.distance)
  glass = ink(unlit.mix(hex(0xffd27a), min(1.0, 1.6 * sketch.daylight.darkness)))
  for i in 0..row.count {
    x = size.x * (F64(2 * i + 1) / F64(row.count) - 1.0) * 0.92
    panel(
      edit sketch,
      frame.moved(x, size.y * offside.sign(), row.sill),
      row.width,
      row.height,
      glass,
    )
  }
}
