// The inside of the carriage: a paneled wall round the window, curtains, and a table laid for tea.
// Its origin is the middle of the window, with x to the right, y outward and z up, in meters.
import math { pi }
import ../gaze { Gaze, seat_depth }
import ../numbers { Point, mix, point }
import ./camera { Camera, Pixel }
import ./color { Color, Ink, hex, ink }
import ./cutouts { Cutout, cutout_at }
import ./outlines { encloses }
import ./shapes { Shape }

// The window is made to suit the screen, so that it almost fills it when she looks straight out.
pub type Compartment { camera: Camera, half_width: F64, half_height: F64, darkness: F64 }

pub fn Compartment.new(gaze: Gaze, screen: Pixel, darkness: F64) -> Compartment {
  meters_per_pixel = seat_depth / Gaze {}.indoors(screen).focal
  margin = 0.055 * min(screen.x, screen.y)
  Compartment {
    camera: gaze.indoors(screen),
    half_width: (screen.x / 2.0 - margin) * meters_per_pixel,
    half_height: (screen.y / 2.0 - margin) * meters_per_pixel,
    darkness,
  }
}

// Whether a pixel shows the country and not the wall or a curtain.
pub fn Compartment.is_window_at(self, spot: Pixel) -> Bool {
  @is_leaning_out() or encloses(@glass(), spot)
}

// The outline of what counts as the window. The curtains hang a little over its upper corners.
pub fn Compartment.glass(self) -> List<Pixel> { @narrowed(0.94) }

pub fn Compartment.between_curtains(self) -> List<Pixel> { @narrowed(0.91) }

fn Compartment.narrowed(self, share: F64) -> List<Pixel> {
  if @is_leaning_out() { return @camera.bounds() }
  @camera.outline(@opening(0.0).map(corner => Point { ..corner, x: share * corner.x }))
}

fn Compartment.is_leaning_out(self) -> Bool { @camera.eye.y > -0.02 }

pub fn Compartment.shapes(self) -> List<Shape> {
  if @is_leaning_out() { return [] }

  // Each molding is painted over the last, round a slightly larger opening.
  moldings = [
    (0.0, 0x1c120c), (0.003, 0xd0a454), (0.007, 0x8a5430), (0.021, 0x9c643a), (0.024, 0x2c1a12),
    (0.027, 0x54301e),
  ]
  var shapes = moldings.map(
    ((extra, color)) => Shape.surround(@camera.outline(@opening(extra)), @lit(hex(u32(color))))
  )
  for side in [-1.0, 1.0] { shapes.append(@wall_panel(side) + @curtain(side)) }
  shapes.append(@tea_table())
  shapes
}

// By night the only light is the table lamp's.
fn Compartment.lit(self, color: Color) -> Ink {
  ink(color.times(hex(0xffffff).mix(hex(0xc09870), @darkness)))
}

// The window's outline with its round corners, counterclockwise and `extra` larger all round.
fn Compartment.opening(self, extra: F64) -> List<Point> {
  radius = 0.2 * min(@half_width, @half_height)
  List.filled_by(36, i => {
    corner = i / 9
    angle = (F64(corner) + F64(i % 9) / 8.0) * pi / 2.0
    x = (@half_width - radius) * (if corner is 0 | 3 { 1.0 } else { -1.0 })
    z = (@half_height - radius) * (if corner < 2 { 1.0 } else { -1.0 })
    point(x + (radius + extra) * angle.cos(), 0.0, z + (radius + extra) * angle.sin())
  })
}

// An inlaid panel beside the window, which comes into view as she turns her head.
fn Compartment.wall_panel(self, side: F64) -> List<Shape> {
  [(0.0, 0x2c1a12), (0.005, 0xb88c48), (0.008, 0x6a3c24)].map(((inset, color)) => {
    (near, far) = (side * (1.2 * @half_width + inset), side * (1.2 * @half_width + 0.5 - inset))
    top = 0.8 * @half_height - inset
    corners = [
      point(near, 0.0, -top),
      point(far, 0.0, -top),
      point(far, 0.0, top),
      point(near, 0.0, top),
    ]
    Shape.polygon(@camera.outline(corners), @lit(hex(u32(color))))
  })
}

// A curtain in folds, which hangs in a curve to where it's tied back.
fn Compartment.curtain(self, side: F64) -> List<Shape> {
  var shapes = List.filled_by(9, fold => {
    edges = @fold_edge(side, F64(fold) / 9.0) + @fold_edge(side, 1.0).reversed()
    Shape.polygon(@camera.outline(edges), @lit(hex(0x8e2a30) * [1.0, 0.72, 0.88][fold % 3]))
  })

  tie = [(0.985, -0.4), (1.11, -0.36), (1.11, -0.32), (0.985, -0.36)]
  corners = tie.map(((x, z)) => point(side * x * @half_width, 0.0, z * @half_height))
  shapes.push(:polygon(@camera.outline(corners), @lit(hex(0xd8ac58))))
  shapes
}

// One edge of a fold from top to bottom. `share` is 0 for the edge that's furthest over the glass.
fn Compartment.fold_edge(self, side: F64, share: F64) -> List<Point> {
  List.filled_by(25, i => {
    height = 1.3 - F64(i) * 0.105
    looseness = if height > -0.38 {
      ((height + 0.38) / 1.68 * pi / 2.0).sin()
    } else {
      (-0.38 - height).sqrt() * 0.3
    }

    x = mix(0.99 - 0.085 * looseness, 1.1 + 0.04 * looseness, share)
    point(side * x * @half_width, 0.0, height * @half_height)
  })
}

fn Compartment.tea_table(self) -> List<Shape> {
  (reach, level) = (0.8 * @half_width, -@half_height)
  top = [
    point(-reach, 0.0, level),
    point(reach, 0.0, level),
    point(0.93 * reach, -0.2, level),
    point(-0.93 * reach, -0.2, level),
  ]
  var shapes: List<Shape> = [:polygon(@camera.outline(top), @lit(hex(0xeadcc0)))]
  if cutout_at(@camera, point(0.55 * @half_width, -0.06, level), 0.046) is some(cup) {
    shapes.append(@teacup(cup))
  }

  if cutout_at(@camera, point(-0.66 * @half_width, -0.05, level), 0.14) is some(lamp) {
    shapes.append(@lamp(lamp))
  }

  shapes
}

fn Compartment.teacup(self, cup: Cutout) -> List<Shape> {
  (china, shadow) = (@lit(hex(0xfffcf4)), @lit(hex(0xc4b8a4)))
  bowl = List.filled_by(
    13,
    i => (0.66 * (pi * F64(i) / 12.0).cos(), 0.9 - 0.9 * (pi * F64(i) / 12.0).sin().abs().sqrt()),
  )
  [
    cup.oval(0.0, -0.04, 1.05, 0.25, shadow),
    cup.oval(0.0, 0.04, 1.0, 0.22, @lit(hex(0x4c78a8))),
    cup.oval(0.0, 0.05, 0.9, 0.17, @lit(hex(0xece6dc))),
    cup.stroke([(0.6, 0.74), (0.86, 0.8), (0.98, 0.62), (0.86, 0.4), (0.55, 0.3)], 0.09, china),
    cup.polygon(bowl, china),
    cup.oval(0.0, 0.9, 0.66, 0.16, @lit(hex(0x4c78a8))),
    cup.oval(0.0, 0.9, 0.59, 0.12, @lit(hex(0xa86030))),
  ]
}

fn Compartment.lamp(self, lamp: Cutout) -> List<Shape> {
  brass = @lit(hex(0xc89848))
  silk = hex(0xe8a890).mix(hex(0xffd08c), @darkness)
  var shapes: List<Shape> = [
    lamp.glow(0.0, 0.7, 1.7, ink(hex(0xffa850), opacity: 0.4 * @darkness)),
    lamp.oval(0.0, 0.02, 0.2, 0.05, brass),
    lamp.polygon(
      [
        (-0.08, 0.04), (0.08, 0.04), (0.022, 0.14), (0.04, 0.34), (0.015, 0.62), (-0.015, 0.62),
        (-0.04, 0.34), (-0.022, 0.14),
      ],
      brass,
    ),
  ]
  for pleat in 0..7 {
    x = F64(pleat) / 3.5 - 1.0
    outline = [(0.3 * x, 0.58), (0.3, 0.58), (0.14, 0.96), (0.14 * x, 0.96)]
    shapes.push(lamp.polygon(outline, ink(silk * (if pleat % 2 == 0 { 0.92 } else { 1.0 }))))
  }

  shapes.push(lamp.stroke([(-0.305, 0.58), (0.305, 0.58)], 0.03, brass))
  shapes
}

test "the wall takes the edge of the picture, and more of it as she turns her head" {
  screen = Pixel { x: 1200.0, y: 700.0 }
  ahead = Compartment(Gaze {}, screen, 0.0)
  expect ahead.is_window_at(Pixel { x: 1120.0, y: 350.0 })
  expect not ahead.is_window_at(Pixel { x: 1140.0, y: 350.0 })
  turned = Compartment(Gaze { turn: 0.4 }, screen, 0.0)
  expect turned.is_window_at(Pixel { x: 600.0, y: 350.0 })
  expect not turned.is_window_at(Pixel { x: 1120.0, y: 350.0 })
}

test "the middle of the picture is always window" {
  gaze = Gaze { turn: F64(each(-29..=29)) / 20.0 }
  for screen in [Pixel { x: 1200.0, y: 700.0 }, Pixel { x: 390.0, y: 600.0 }] {
    expect Compartment(gaze, screen, 0.0).is_window_at(screen * 0.5)
  }
}
