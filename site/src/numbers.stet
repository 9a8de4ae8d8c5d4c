// Small sums that the land, the railway and the picture all use.
import vectors { Vec3 }

// A place in the country, in meters: x is east, y is north, and z is the height above the water.
pub type Point = Vec3<F64>

pub fn point(x: F64, y: F64, z: F64) -> Point { Point { x, y, z } }

pub fn mix(from: F64, to: F64, share: F64) -> F64 { from + (to - from) * share }

// Goes evenly from 0 to 1 as `value` goes from `from` to `to`, which may be the smaller of the two.
pub fn ramp(from: F64, to: F64, value: F64) -> F64 {
  share = (value - from) / (to - from)
  if share < 0.0 { 0.0 } else if share > 1.0 { 1.0 } else { share }
}

// Like `ramp`, but starts and ends gently.
pub fn ease(from: F64, to: F64, value: F64) -> F64 {
  share = ramp(from, to, value)
  share * share * (3.0 - 2.0 * share)
}

pub fn length(x: F64, y: F64) -> F64 { (x * x + y * y).sqrt() }

// The distance on a map, which leaves out height.
pub fn map_distance(a: Point, b: Point) -> F64 { length(a.x - b.x, a.y - b.y) }

pub fn floor(value: F64) -> Int { value.floor().to_int_clamped() }

pub fn round(value: F64) -> Int { floor(value + 0.5) }

expect ramp(10.0, 0.0, 2.5) == 0.75 and ramp(0.0, 1.0, 7.0) == 1.0
expect ease(0.0, 4.0, 2.0) == 0.5 and ease(0.0, 4.0, -1.0) == 0.0
expect floor(-0.5) == -1 and round(2.5) == 3
