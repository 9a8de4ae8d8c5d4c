// Draws trees and other scattered things, in more detail the nearer they are.
import math { tau }
import ../numbers { Point, ease, point }
import ./color { Ink, hex }
import ./cutouts { Cutout, cutout_at }
import ./scatter { Prop }
import ./shapes { Shape }
import ./sketch { Sketch }

// A prop that's fewer pixels high than this is just one shape.
const least_detailed = 15.0

pub fn draw_prop(edit sketch: Sketch, prop: Prop, foot: Point, is_mirrored: Bool) {
  if not sketch.begin(foot, prop.height) { return }

  // It grows from nothing at the limit of its reach, so that it doesn't pop into view.
  height = prop.height * ease(prop.reach, 0.75 * prop.reach, sketch.distance / sketch.detail)
  var cutout = cutout_at(sketch.camera, foot, height) else return
  if cutout.pixels() < 1.5 { return }
  if sketch.camera.relative(sketch.camera.eye + sketch.daylight.light).x < 0.0 {
    cutout.scale.x = -cutout.scale.x
  }

  // Rocks aren't all of one shape: some are blocks, and some are long ledges.
  if prop.species == :rock { cutout.scale.x *= 0.6 + prop.x.floor_mod(1.0) }
  if cutout.pixels() < least_detailed and prop.height > 2.0 {
    sketch.add(silhouette(sketch, prop, cutout, 0.3))
  } else {
    for shape in take portrait(sketch, prop, cutout) { sketch.add(shape) }
  }

  if is_mirrored and prop.height > 5.0 {
    cutout.foot = sketch.camera.project(point(foot.x, foot.y, -foot.z)) else return
    cutout.scale.y = -cutout.scale.y
    sketch.add_reflection(silhouette(sketch, prop, cutout, 0.2))
  }
}

const pine_outline = [
  (0.0, 1.0), (-0.13, 0.68), (-0.07, 0.69), (-0.2, 0.38), (-0.12, 0.4), (-0.27, 0.07), (0.27, 0.07),
  (0.12, 0.4), (0.2, 0.38), (0.07, 0.69), (0.13, 0.68),
]

const pine_sunny_side = [
  (0.0, 1.0), (0.03, 0.07), (0.27, 0.07), (0.12, 0.4), (0.2, 0.38), (0.07, 0.69), (0.13, 0.68),
]

const bush_outline = [(-1.2, 0.0), (-1.1, 0.6), (-0.4, 1.0), (0.5, 0.9), (1.15, 0.55), (1.2, 0.0)]

const rock_outline = [
  (-1.25, -0.1), (-1.1, 0.5), (-0.7, 0.62), (-0.55, 0.95), (0.35, 1.0), (0.9, 0.7), (1.2, 0.05),
  (0.3, -0.25),
]

const rock_top = [(-0.55, 0.95), (-0.3, 0.66), (0.3, 0.58), (0.9, 0.7), (0.35, 1.0)]
const rock_sunny_side = [(0.3, 0.58), (0.42, 0.2), (0.3, -0.25), (1.2, 0.05), (0.9, 0.7)]

// A ball of leaves with a scalloped edge, whose radius is about 1.
const leaves: List<(F64, F64)> = List.filled_by(55, i => {
  angle = tau * F64(i) / 55.0
  radius = 0.9 + 0.13 * (5.5 * angle).sin().abs() + 0.05 * (3.0 * angle).sin()
  (radius * angle.cos(), radius * angle.sin())
})

const blades = [
  (-0.3, 0.0), (-0.6, 0.7), (-0.15, 0.25), (-0.1, 1.0), (0.08, 0.3), (0.5, 0.85), (0.3, 0.0),
]

fn silhouette(sketch: Sketch, prop: Prop, cutout: Cutout, exposure: F64) -> Shape {
  shaded = sketch.shade(prop.color, exposure)
  match prop.species {
    :oak => cutout.oval(0.0, 0.5, 0.46, 0.44, shaded)
    :poplar => cutout.oval(0.0, 0.53, 0.13, 0.47, shaded)
    :pine if cutout.pixels() < least_detailed =>
      cutout.polygon([(0.0, 1.0), (-0.25, 0.04), (0.25, 0.04)], shaded)
    :pine => cutout.polygon(pine_outline, shaded)
    :bush | :scrub => cutout.polygon(bush_outline, shaded)
    :rock => cutout.polygon(rock_outline, shaded)
    :sheep => cutout.oval(0.0, 0.55, 0.62, 0.36, shaded)
    :bale => cutout.oval(0.0, 0.48, 0.5, 0.5, shaded)
    :tuft | :flowers => cutout.polygon(blades, shaded)
  }
}

// The light comes from the cutout's right.
fn portrait(sketch: Sketch, prop: Prop, cutout: Cutout) -> List<Shape> {
  (shadow, bright) = (sketch.shade(prop.color, 0.05), sketch.shade(prop.color, 0.8))
  match prop.species {
    :oak => [
      trunk(sketch, cutout),
      foliage(cutout, 0.0, 0.45, 0.48, 0.27, shadow),
      foliage(cutout, 0.02, 0.65, 0.38, 0.3, sketch.shade(prop.color, 0.4)),
      foliage(cutout, 0.13, 0.73, 0.24, 0.19, bright),
    ]
    :pine => [
      trunk(sketch, cutout),
      silhouette(sketch, prop, cutout, 0.05),
      cutout.polygon(pine_sunny_side, bright),
    ]
    :poplar => [
      trunk(sketch, cutout),
      silhouette(sketch, prop, cutout, 0.1),
      cutout.oval(0.04, 0.58, 0.08, 0.37, bright),
    ]
    :bush | :scrub if cutout.pixels() >= least_detailed => [
      foliage(cutout, 0.0, 0.4, 1.2, 0.52, sketch.shade(prop.color, 0.2)),
      foliage(cutout, 0.2, 0.64, 0.8, 0.38, sketch.shade(prop.color, 0.55)),
    ]
    :rock if cutout.pixels() >= least_detailed => rock(sketch, prop, cutout)
    :bush | :scrub | :rock | :tuft => [silhouette(sketch, prop, cutout, 0.3)]
    :sheep => sheep(sketch, prop, cutout)
    :bale => [cutout.oval(-0.4, 0.48, 0.6, 0.5, shadow), silhouette(sketch, prop, cutout, 0.8)]
    :flowers if cutout.pixels() < 9.0 => [cutout.oval(0.0, 0.8, 0.26, 0.2, bright)]
    :flowers => [
      cutout.polygon(blades, sketch.shade(hex(0x5c8c3c), 0.3)),
      cutout.oval(-0.1, 1.0, 0.17, 0.14, bright),
      cutout.oval(0.5, 0.85, 0.15, 0.12, bright),
    ]
  }
}

fn foliage(cutout: Cutout, x: F64, y: F64, width: F64, height: F64, ink: Ink) -> Shape {
  if width * cutout.pixels() < 14.0 { return cutout.oval(x, y, width, height, ink) }
  :polygon(leaves.map(((across, up)) => cutout.at(x + across * width, y + up * height)), ink)
}

fn trunk(sketch: Sketch, cutout: Cutout) -> Shape {
  cutout.polygon(
    [(-0.035, -0.02), (0.035, -0.02), (0.02, 0.4), (-0.02, 0.4)],
    sketch.shade(hex(0x54402f), 0.2),
  )
}

fn rock(sketch: Sketch, prop: Prop, cutout: Cutout) -> List<Shape> {
  crack = [(-1.12, 0.3), (-0.5, 0.36), (-0.2, 0.22), (0.42, 0.2)]
  [
    silhouette(sketch, prop, cutout, 0.0),
    cutout.polygon(rock_sunny_side, sketch.shade(prop.color, 0.45)),
    cutout.polygon(rock_top, sketch.shade(prop.color, 0.9)),
    cutout.stroke(crack, 0.035, sketch.shade(prop.color * 0.6, 0.0)),
  ]
}

fn sheep(sketch: Sketch, prop: Prop, cutout: Cutout) -> List<Shape> {
  fleece = silhouette(sketch, prop, cutout, 0.7)
  if cutout.pixels() < 5.0 { return [fleece] }
  dark = sketch.shade(hex(0x38302c), 0.3)
  legs = cutout.stroke([(-0.35, 0.0), (-0.35, 0.5), (0.35, 0.5), (0.35, 0.0)], 0.11, dark)
  is_grazing = prop.height < 1.2
  [legs, fleece, cutout.oval(0.68, if is_grazing { 0.28 } else { 0.8 }, 0.2, 0.16, dark)]
}
