// The sky, with its sun, moon, stars and clouds.
import math { tau }
import ../land/dice { Dice }
import ../numbers { Point, ease, floor, map_distance, point }
import ./camera { Camera, Pixel, pixel }
import ./color { hex, ink }
import ./daylight { Daylight }
import ./shapes { Shape }

const sky_dice = Dice { seed: 1830 }
const cloud_spacing = 4200.0
const farthest_cloud = 29_000.0

const stars: List<Point> = List.filled_by(700, i => {
  bearing = sky_dice.between(2 * i, 0.0, tau)
  point(bearing.cos(), bearing.sin(), sky_dice.between(2 * i + 1, 0.03, 0.9))
})

pub fn sky(camera: Camera, daylight: Daylight, hours: F64) -> List<Shape> {
  var shapes: List<Shape> = [gradient(camera, daylight, -1.0)]
  if daylight.darkness > 0.3 { add_stars(edit shapes, camera, daylight) }
  add_sun(edit shapes, camera, daylight)
  add_moon(edit shapes, camera, daylight)
  add_clouds(edit shapes, camera, daylight, hours)
  shapes
}

// The sky's colors, going up from the horizon if `way` is -1, or down as in water if it's 1.
pub fn gradient(camera: Camera, daylight: Daylight, way: F64) -> Shape {
  colors = daylight.colors
  inks =
    [0.0, 0.36, 0.64, 0.84, 0.95, 1.0].map(share => ink(colors.horizon.mix(colors.zenith, share)))
  :wash(camera.horizon - way, camera.horizon + way * camera.focal * 0.62, inks)
}

fn circle(radius: F64) -> Pixel { pixel(radius, radius) }

fn add_stars(edit shapes: List<Shape>, camera: Camera, daylight: Daylight) {
  for i, star in stars {
    if not camera.may_see(camera.eye + star, 0.0) { continue }
    center = camera.project(camera.eye + star) else continue
    brightness = ease(0.3, 1.0, daylight.darkness) * (0.35 + 0.16 * F64(i % 5))
    shapes.push(
      :oval(
        center,
        circle(if i % 11 == 0 { 1.4 } else { 0.8 }),
        ink(hex(0xf2f0ff), opacity: brightness),
      )
    )
  }
}

fn add_sun(edit shapes: List<Shape>, camera: Camera, daylight: Daylight) {
  center = camera.project(camera.eye + daylight.sun) else return
  warmth = hex(0xffa04a).mix(hex(0xfff6d8), ease(0.0, 0.3, daylight.sun.z))
  strength = ease(-0.2, 0.0, daylight.sun.z)
  shapes.push(:glow(center, pixel(0.75, 0.4) * camera.focal, ink(warmth, opacity: 0.75 * strength)))
  shapes.push(:glow(center, circle(0.12 * camera.focal), ink(hex(0xfff4d0), opacity: strength)))
  shapes.push(:oval(center, circle(0.021 * camera.focal), ink(hex(0xfffdf0))))
}

fn add_moon(edit shapes: List<Shape>, camera: Camera, daylight: Daylight) {
  center = camera.project(camera.eye + daylight.moon) else return
  radius = 0.02 * camera.focal
  shapes.push(
    :glow(center, circle(11.0 * radius), ink(hex(0x9db4f0), opacity: 0.4 * daylight.darkness))
  )
  shapes.push(:oval(center, circle(radius), ink(hex(0xf6f2dc))))
  for (x, y, size) in [(-0.3, -0.3, 0.3), (0.35, 0.05, 0.22), (-0.1, 0.45, 0.17)] {
    shapes.push(:oval(center + pixel(x, y) * radius, circle(size * radius), ink(hex(0xdedbc8))))
  }
}

// Clouds stand on a grid that the wind carries east, so they pass as slowly as far peaks do.
fn add_clouds(edit shapes: List<Shape>, camera: Camera, daylight: Daylight, hours: F64) {
  drift = hours * 700.0
  (column, row) =
    (floor((camera.eye.x - drift) / cloud_spacing), floor(camera.eye.y / cloud_spacing))
  for east in column - 7..=column + 7 {
    for north in row - 7..=row + 7 {
      dice = sky_dice.at(east, north)
      x = (F64(east) + dice.throw(0)) * cloud_spacing + drift
      base = point(x, (F64(north) + dice.throw(1)) * cloud_spacing, dice.between(2, 1900.0, 3300.0))
      if dice.throw(3) < 0.42 and camera.may_see(base, 2200.0) {
        add_cloud(edit shapes, camera, daylight, base, dice)
      }
    }
  }
}

fn add_cloud(
  edit shapes: List<Shape>,
  camera: Camera,
  daylight: Daylight,
  base: Point,
  dice: Dice,
) {
  relative = camera.relative(base)
  if relative.y < 1500.0 { return }
  distance = map_distance(base, camera.eye)
  opacity = 0.9 * ease(farthest_cloud, 9000.0, distance)
  center = camera.flatten(relative)
  size = dice.between(4, 800.0, 1900.0) * camera.focal / relative.y
  lit = daylight.colors.cloud
  shapes.push(
    :polygon(puffs(center, pixel(size, size * 0.85), dice.fork(1)), ink(lit, opacity: opacity))
  )
  underside = ink(lit.mix(daylight.colors.zenith, 0.3), opacity: 0.45 * opacity)
  shapes.push(:polygon(puffs(center, pixel(size * 0.94, size * 0.3), dice.fork(2)), underside))
}

// The outline of a row of round puffs on a flat base. Those in the middle are the largest.
fn puffs(center: Pixel, size: Pixel, dice: Dice) -> List<Pixel> {
  bumps = List.filled_by(7, i => {
    x = F64(i - 3) * 0.27
    (x, 0.14 + dice.between(i, 0.05, 0.36) * (0.9 - x.abs()))
  })

  List.filled_by(65, i => {
    x = F64(i - 32) / 32.0
    var square = 0.0
    for (middle, radius) in bumps {
      square = max(square, radius * radius - (x - middle) * (x - middle))
    }

    pixel(center.x + x * size.x, center.y - square.sqrt() * size.y)
  })
}
