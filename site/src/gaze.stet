// Where the passenger sits, and where she's looking.
import json { Json }
import ./numbers { Point, ease, mix, point }
import ./scene/camera { Camera, Pixel }

pub type Side = left | right
Side is Json

pub fn Side.other(self) -> Side {
  if self == :left { :right } else { :left }
}

// In radians, this is almost straight along the train.
pub const widest_turn = 1.45
pub const steepest_tilt = 0.3
pub const strongest_zoom = 3.0

// These are in meters: from the middle of the track to the window, from the window to her eyes when
// she sits back, and from the rails to her eyes.
pub const half_carriage = 1.4
pub const seat_depth = 0.9
const eye_height = 2.7

// `turn` is in radians to her right, and `tilt` is a slope upward.
pub data Gaze { side: Side = :right, turn: F64 = 0.0, tilt: F64 = 0.0, zoom: F64 = 1.0 }

pub fn Gaze.look(edit self, right: F64, up: F64) {
  @turn = (@turn + right).clamp(-widest_turn, widest_turn)
  @tilt = (@tilt + up).clamp(-steepest_tilt, steepest_tilt)
}

pub fn Gaze.magnify(edit self, factor: F64) { @zoom = (@zoom * factor).clamp(1.0, strongest_zoom) }

// The gaze that's a share of the way to another. It arrives once the rest is too small to see.
pub fn Gaze.toward(self, wanted: Gaze, share: F64) -> Gaze {
  (turn, tilt) = (mix(@turn, wanted.turn, share), mix(@tilt, wanted.tilt, share))
  zoom = mix(@zoom, wanted.zoom, share)
  rest = (turn - wanted.turn).abs() + (tilt - wanted.tilt).abs() + (zoom - wanted.zoom).abs()
  if rest < 0.0002 { wanted } else { Gaze { side: wanted.side, turn, tilt, zoom } }
}

// Her view of the carriage itself, where the middle of the window is the origin and y is outward.
// The further she turns, the nearer she leans to the window, until her head is out of it.
pub fn Gaze.indoors(self, screen: Pixel) -> Camera {
  setback = seat_depth * ease(1.15, 0.0, @turn.abs()) * (1.0 - 1.5 * @tilt.abs())
  lean_out = 0.75 * ease(0.95, widest_turn, @turn.abs())
  focal = max(0.78 * screen.x, 0.85 * screen.y) * @zoom
  Camera {
    eye: point(-0.6 * setback * @turn.sin(), lean_out - setback, -0.5 * setback * @tilt),
    forward: point(@turn.sin(), @turn.cos(), 0.0),
    focal,
    width: screen.x,
    height: screen.y,
    horizon: 0.5 * screen.y + @tilt * focal,
  }
}

// The same view, placed in the country. The carriage is at `track`, and is heading along `way`.
pub fn Gaze.outdoors(self, screen: Pixel, track: Point, way: Point) -> Camera {
  inside = @indoors(screen)
  right = if @side == :left { way } else { way * -1.0 }
  outward = point(-right.y, right.x, 0.0)
  offset = right * inside.eye.x + outward * (half_carriage + inside.eye.y)
  Camera {
    ..inside,
    eye: track + offset + point(0.0, 0.0, eye_height + inside.eye.z),
    forward: right * inside.forward.x + outward * inside.forward.y,
  }
}
