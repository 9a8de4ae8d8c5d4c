// Chance that repeats: the same seed and place always give the same answer, in any order of asking.
// It keeps to 32 bits, which are quick in a browser.
import ../numbers { floor, mix }

pub data Dice { seed: u32 }

// Dice for another purpose, whose throws are unrelated to these.
pub fn Dice.fork(self, purpose: Int) -> Dice { Dice { seed: @hash(purpose, 7919) } }

// The dice that belong to one square of a grid.
pub fn Dice.at(self, column: Int, row: Int) -> Dice { Dice { seed: @hash(column, row) } }

// The throw with this number, which is at least 0 and less than 1.
pub fn Dice.throw(self, number: Int) -> F64 { F64(@hash(number, 104_729)) / 4_294_967_296.0 }

pub fn Dice.between(self, number: Int, low: F64, high: F64) -> F64 {
  mix(low, high, @throw(number))
}

pub fn Dice.below(self, number: Int, limit: Int) -> Int {
  require limit > 0
  claim 0 <= result < limit

  Int(@hash(number, 104_729)) % limit
}

// Smooth noise from about -0.8 to 0.8, whose bumps are about 1 apart.
pub fn Dice.noise(self, x: F64, y: F64) -> F64 {
  column = floor(x)
  row = floor(y)
  u = x - F64(column)
  v = y - F64(row)
  across = fade(u)
  south = mix(@slope(column, row, u, v), @slope(column + 1, row, u - 1.0, v), across)
  north_west = @slope(column, row + 1, u, v - 1.0)
  north = mix(north_west, @slope(column + 1, row + 1, u - 1.0, v - 1.0), across)
  mix(south, north, fade(v))
}

// The height of a randomly tilted plane through a corner of the grid, at an offset from that
// corner.
fn Dice.slope(self, column: Int, row: Int, x: F64, y: F64) -> F64 {
  bits = @hash(column, row)
  (F64(bits & 0xffff) / 32_768.0 - 1.0) * x + (F64(bits >> 16) / 32_768.0 - 1.0) * y
}

fn fade(t: F64) -> F64 { t * t * t * (t * (t * 6.0 - 15.0) + 10.0) }

fn Dice.hash(self, a: Int, b: Int) -> u32 {
  var bits = @seed +% (u32.wrap(a) *% 0x9e3779b1)
  bits = ((bits ^ (bits >> 16)) *% 0x7feb352d) +% (u32.wrap(b) *% 0x85ebca77)
  bits = (bits ^ (bits >> 15)) *% 0x846ca68b
  bits ^ (bits >> 16)
}

test "a throw is at least 0 and less than 1" (seed: u32, number: Int) {
  expect 0.0 <= Dice { seed }.throw(number) < 1.0
}

test "noise has no step where two squares of its grid meet" (seed: u32, column: i16) {
  dice = Dice { seed }
  x = F64(column)
  expect (dice.noise(x - 0.0001, 0.3) - dice.noise(x + 0.0001, 0.3)).abs() < 0.001
}
