// The shape of the land: a broad vale of hills, lakes and rivers, which runs east for ever between
// two mountain ranges. It knows nothing of the railway. All water lies at a height of 0.
import ../numbers { Point, ease, mix, point }
import ./dice { Dice }

// Each line runs through a country of its own.
pub type LineNumber = Int where 1 <= it <= 9999, "Lines are numbered from 1 to 9999."

pub data Country { dice: Dice }

pub fn Country.new(number: LineNumber) -> Country {
  Country { dice: Dice { seed: 0 }.fork(number) }
}

// Everything that's left to chance has dice of its own, so that no two patterns line up.
pub type Pattern =
  | ruggedness
  | swell
  | hills
  | foothills
  | ridges
  | rivers
  | meanders
  | woods
  | autumn
  | fields
  | scatter
  | landmarks
  | names
  | trials

pub fn Country.dice_for(self, pattern: Pattern) -> Dice { @dice.fork(Int(pattern)) }

// A pattern's noise, with bumps that are about `size` meters apart.
pub fn Country.noise(self, pattern: Pattern, x: F64, y: F64, size: F64) -> F64 {
  // Noise is 0 at the corners of its grid, so the grid is turned and moved off the origin.
  @dice_for(pattern).noise((0.8 * x + 0.6 * y) / size + size, (0.8 * y - 0.6 * x) / size + 0.37)
}

// The height of the ground in meters, which is below 0 under a lake or a river.
pub fn Country.height(self, x: F64, y: F64) -> F64 {
  ruggedness = ease(-0.3, 0.35, @noise(:ruggedness, x, y, 15_000.0))
  lowland = @lowland(x, y, ruggedness)
  mix(min(lowland, -7.0), lowland, @dryness(x, y)) + @mountains(x, y, ruggedness)
}

pub fn Country.ground(self, x: F64, y: F64) -> Point { point(x, y, @height(x, y)) }

fn Country.lowland(self, x: F64, y: F64, ruggedness: F64) -> F64 {
  hills = @noise(:hills, x, y, 1500.3)
    + 0.42 * @noise(:hills, x, y, 610.7)
    + 0.1 * @noise(:hills, x, y, 230.1)
  30.0
    + 22.0 * ruggedness
    + 70.0 * @noise(:swell, x, y, 5200.5)
    + hills * mix(48.0, 125.0, ruggedness)
}

// This is 0 on a river's bed, and rises to 1 at the rim of its valley.
fn Country.dryness(self, x: F64, y: F64) -> F64 {
  from_river = @noise(:rivers, x, y, 6100.4) + 0.09 * @noise(:meanders, x, y, 1100.6)
  ease(-0.01, 0.1, from_river.abs())
}

fn Country.mountains(self, x: F64, y: F64, ruggedness: F64) -> F64 {
  remoteness = y.abs() + 4200.0 * @noise(:foothills, x, y, 7000.2) + 1500.0 * ruggedness
  rise = ease(3600.0, 9800.0, remoteness)
  if rise == 0.0 { return 0.0 }
  crest = @ridge(x, y, 4300.3)
  crags = 0.36 * @ridge(x, y, 1900.6) + 0.15 * @ridge(x, y, 830.2)
  rise * (120.0 + 1150.0 * crest * (0.75 + crags) + 300.0 * crags)
}

// Noise that's folded into sharp crests, from 0 to 1.
fn Country.ridge(self, x: F64, y: F64, size: F64) -> F64 {
  crest = max(0.0, 1.0 - 1.6 * @noise(:ridges, x, y, size).abs())
  crest * crest
}
