// Draws each kind of landmark as a solid, so that it turns as the train goes round it.
import math { tau }
import ../land/landmarks { Kind }
import ./color { hex, ink }
import ./cutouts { cutout_at }
import ./sketch { Sketch }
import ./solids { Frame, Glazing, Taper, block, bulk, gabled, tower, walls, windows }

const limestone = hex(0xf0e2c4)
const granite = hex(0xb4aca4)
const slate = hex(0x566078)
const whitewash = hex(0xfffaf0)
const red_lead = hex(0xc8483a)

// How tall a landmark is, in meters. A peak is part of the ground.
pub table stature(kind: Kind) -> F64 {
  :town       => 42.0
  :village    => 27.0
  :castle     => 36.0
  :windmill   => 30.0
  :stones     => 7.0
  :lighthouse => 32.0
  :peak       => 0.0
}

pub fn draw_monument(edit sketch: Sketch, kind: Kind, frame: Frame, hours: F64) {
  match kind {
    :town => church(edit sketch, frame, 20.0, Taper { sides: 8, foot: 4.6, top: 0.0, height: 22.0 })
    :village =>
      church(edit sketch, frame, 21.0, Taper { sides: 4, foot: 6.4, top: 0.0, height: 6.0 })
    :castle => castle(edit sketch, frame)
    :windmill => windmill(edit sketch, frame, hours)
    :stones => stones(edit sketch, frame)
    :lighthouse => lighthouse(edit sketch, frame, hours)
    :peak => {}
  }
}

// Moves to a part of a building, which is sorted by its own distance.
fn part(edit sketch: Sketch, frame: Frame, x: F64, y: F64) -> Frame {
  _ = sketch.begin(frame.at(x, y, 0.0), 0.0)
  frame.moved(x, y, 0.0)
}

fn church(edit sketch: Sketch, frame: Frame, tower_height: F64, spire: Taper) {
  for (x, size, count) in [(15.0, bulk(11.0, 5.5, 9.0), 5), (31.0, bulk(5.0, 4.0, 7.0), 2)] {
    hall = part(edit sketch, frame, x, 0.0)
    gabled(edit sketch, hall, size, limestone, slate)
    windows(edit sketch, hall, size, Glazing { count, sill: 2.5, width: 1.3, height: size.z - 4.0 })
  }

  belfry = part(edit sketch, frame, 0.0, 0.0)
  size = bulk(4.0, 4.0, tower_height)
  walls(edit sketch, belfry, size, limestone)
  louvers = Glazing { count: 2, sill: tower_height - 5.5, width: 1.2, height: 3.5 }
  for side in [belfry, belfry.turned()] { windows(edit sketch, side, size, louvers) }
  tower(edit sketch, belfry.moved(0.0, 0.0, tower_height), spire, slate)
}

fn castle(edit sketch: Sketch, frame: Frame) {
  var side = frame.moved(0.0, 0.0, -1.0)
  for _ in 0..4 {
    battlement(edit sketch, part(edit sketch, side, 0.0, 20.0), 16.0, 10.0)
    turret = part(edit sketch, side, 20.0, 20.0)
    tower(edit sketch, turret, Taper { sides: 8, foot: 5.2, top: 4.6, height: 17.0 }, granite)
    cap = Taper { sides: 8, foot: 5.6, top: 0.0, height: 9.0 }
    tower(edit sketch, turret.moved(0.0, 0.0, 17.0), cap, red_lead)
    side = side.turned()
  }

  (keep, size) = (part(edit sketch, frame, 0.0, 0.0), bulk(8.0, 8.0, 26.0))
  walls(edit sketch, keep, size, granite)
  slits = Glazing { count: 3, sill: 19.0, width: 1.0, height: 3.0 }
  for wall in [keep, keep.turned()] { windows(edit sketch, wall, size, slits) }
  roof = Taper { sides: 4, foot: 12.5, top: 0.0, height: 10.0 }
  tower(edit sketch, keep.moved(0.0, 0.0, 26.0), roof, red_lead)
}

fn battlement(edit sketch: Sketch, frame: Frame, half_length: F64, height: F64) {
  block(edit sketch, frame, bulk(half_length, 1.0, height), granite)
  if sketch.distance > 2000.0 { return }
  for i in -3..=3 {
    walls(edit sketch, frame.moved(F64(i) * 4.2, 0.0, height), bulk(1.1, 1.0, 1.6), granite)
  }
}

fn windmill(edit sketch: Sketch, frame: Frame, hours: F64) {
  body = part(edit sketch, frame, 0.0, 0.0)
  tower(edit sketch, body, Taper { sides: 8, foot: 5.2, top: 3.0, height: 16.0 }, whitewash)
  cap = Taper { sides: 8, foot: 3.6, top: 0.0, height: 4.5 }
  tower(edit sketch, body.moved(0.0, 0.0, 16.0), cap, slate)

  // The sails face the middle of the vale, where the line is.
  hub = part(edit sketch, frame, 0.0, -5.0 * frame.origin.y.sign()).moved(0.0, 0.0, 17.0)
  for i in 0..4 {
    angle = hours * 70.0 + tau * F64(i) / 4.0
    sail = [(0.0, -0.3), (13.0, -0.3), (13.0, 2.8), (2.5, 2.2), (2.5, 0.3)].map(((out, aside)) => {
      hub.at(out * angle.cos() - aside * angle.sin(), 0.0, out * angle.sin() + aside * angle.cos())
    })

    sketch.add(:polygon(sketch.camera.outline(sail), sketch.shade(hex(0x9a5a3c), 0.6)))
  }
}

fn stones(edit sketch: Sketch, frame: Frame) {
  for i in 0..11 {
    angle = tau * F64(i) / 11.0
    stone = Taper { sides: 5, foot: 1.9, top: 1.1, height: 4.5 + F64(i * 7 % 5) * 0.6 }
    tower(
      edit sketch,
      part(edit sketch, frame, 17.0 * angle.cos(), 17.0 * angle.sin()),
      stone,
      granite,
    )
  }
}

fn lighthouse(edit sketch: Sketch, frame: Frame, hours: F64) {
  shaft = part(edit sketch, frame, 0.0, 0.0)
  for i in 0..5 {
    band = Taper { sides: 10, foot: 4.4 - 0.4 * F64(i), top: 4.0 - 0.4 * F64(i), height: 5.0 }
    tower(
      edit sketch,
      shaft.moved(0.0, 0.0, 5.0 * F64(i)),
      band,
      if i % 2 == 0 { whitewash } else { red_lead },
    )
  }

  lantern = shaft.moved(0.0, 0.0, 25.0)
  tower(edit sketch, lantern, Taper { sides: 6, foot: 2.0, top: 2.0, height: 3.5 }, hex(0xffe9a0))
  cap = Taper { sides: 6, foot: 3.0, top: 0.0, height: 3.5 }
  tower(edit sketch, lantern.moved(0.0, 0.0, 3.5), cap, slate)
  lamp = cutout_at(sketch.camera, lantern.at(0.0, 0.0, 1.7), frame.scale) else return
  brightness = sketch.daylight.darkness * (0.65 + 0.35 * (hours * 30.0).sin())
  sketch.add(lamp.glow(0.0, 0.0, 30.0, ink(hex(0xfff0b8), opacity: brightness)))
}
