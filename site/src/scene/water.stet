// Lakes and rivers. They're all at one level, so the whole picture below the horizon is first
// painted as a mirror, and the land is then painted over it with gaps where the water is.
import ../land/dice { Dice }
import ../numbers { Point, ease, floor, point }
import ./camera { Camera, Pixel, pixel }
import ./color { hex, ink }
import ./daylight { Daylight }
import ./shapes { Shape }
import ./sketch { Sketch }
import ./sky

const strip_width = 32.0

// The highest and lowest water in each upright strip of the picture. A reflection that misses
// it can't be seen, and isn't drawn.
pub type Pools { tops: List<F64>, bottoms: List<F64> }

pub fn Pools.new(width: F64) -> Pools {
  strips = floor(width / strip_width) + 1
  Pools { tops: List.filled(strips, F64.infinity()), bottoms: List.filled(strips, 0.0) }
}

fn Pools.strip(self, x: F64) -> Int { floor(x / strip_width).clamp(0, @tops.size - 1) }

pub fn Pools.add(edit self, outline: [Pixel]) {
  for i, from in outline {
    to = outline[(i + 1) % outline.size]
    for strip in @strip(min(from.x, to.x))..=@strip(max(from.x, to.x)) {
      @tops[strip] = min(@tops[strip], min(from.y, to.y))
      @bottoms[strip] = max(@bottoms[strip], max(from.y, to.y))
    }
  }
}

// Whether water that's already been added might mirror something within `radius` of a place.
pub fn Pools.may_mirror(self, camera: Camera, place: Point, radius: F64) -> Bool {
  relative = camera.relative(point(place.x, place.y, -place.z))
  if relative.y < radius { return false }
  image = camera.flatten(relative)
  spread = radius * camera.focal / relative.y
  rise = min(0.6 * radius, place.z.abs() + 0.05 * radius) * camera.focal / relative.y
  for strip in @strip(image.x - spread)..=@strip(image.x + spread) {
    if @tops[strip] - rise < image.y < @bottoms[strip] + rise { return true }
  }

  false
}

// The mirrored sky, then the mirrored land, and then the water's own color over both.
pub fn mirror(camera: Camera, daylight: Daylight, take reflections: List<Shape>) -> List<Shape> {
  var shapes: List<Shape> = [sky.gradient(camera, daylight, 1.0)]
  for (body, color) in [(daylight.sun, hex(0xffe2a0)), (daylight.moon, hex(0xc4d0f0))] {
    image = camera.project(camera.eye + point(body.x, body.y, -0.6 * body.z)) else continue
    shapes.push(
      :glow(
        image,
        pixel(0.07, 0.05 + 0.7 * body.z.abs()) * camera.focal,
        ink(color, opacity: 0.9 * ease(0.0, 0.05, body.z)),
      )
    )
  }

  shapes.append(reflections)
  tint = daylight.shade(hex(0x3f86a4), 0.5, 0.0)
  shallow = ink(daylight.colors.horizon.mix(tint, 0.45), opacity: 0.42)
  shapes.push(:wash(camera.horizon, camera.horizon + 0.3 * camera.focal, [
    shallow,
    ink(tint, opacity: 0.55),
  ]))
  shapes
}

// A ripple that comes and goes, on a square of open water.
pub fn add_ripple(edit sketch: Sketch, center: Point, size: F64, hours: F64) {
  dice = Dice { seed: 1 }.at(floor(center.x), floor(center.y))
  offset = point(dice.between(0, -0.4, 0.4) * size, dice.between(1, -0.4, 0.4) * size, -center.z)
  relative = sketch.camera.relative(center + offset)
  swell = (hours * 110.0 + dice.between(2, 0.0, 7.0)).sin()
  if relative.y < size or swell < 0.0 { return }
  radius = pixel(0.15 * size * sketch.camera.focal / relative.y, 0.7)
  glint = ink(sketch.daylight.colors.cloud, opacity: 0.4 * swell)
  sketch.add(:oval(sketch.camera.flatten(relative), radius, glint))
}
