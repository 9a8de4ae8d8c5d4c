// The railway, as a row of surveyor's pegs that are a chain apart. A survey only proposes where the
// next peg should go. This file decides, and keeps the rules. Its lengths are whole millimeters, so
// that the rules are exact.
import json { Json }
import ../numbers { round }

pub const chain_millimeters = 20_117
pub const chains_per_mile = 80

// The steepest slope that's allowed is 1 in 40.
pub const ruling_gradient = 40
pub const greatest_rise = 500

// The rails stay this far above the water.
pub const lowest_rail = 7000

// A direction in half degrees, counterclockwise from east.
pub const widest_heading = 160
pub type Heading = Int where -widest_heading <= it <= widest_heading

// One chain on the map. Rounding may leave it a hair short of a true chain.
pub data Stride { east: Int, north: Int }
  where 0 < east <= 20_117
    and -20_117 <= north <= 20_117
    and east * east + north * north >= 20_100 * 20_100

const strides: List<Stride> = List.filled_by(2 * widest_heading + 1, i => {
  angle = (F64(i - widest_heading) / 2.0).to_radians()
  chain = F64(chain_millimeters)
  Stride { east: round(chain * angle.cos()), north: round(chain * angle.sin()) }
})

pub fn stride(heading: Heading) -> Stride { strides[heading + widest_heading] }

// `chain` counts from the start of the line. `ground` and `rail` are heights above the water.
pub data Peg { chain: Size, x: Int, y: Int, heading: Heading, ground: Int, rail: Int }
  where rail >= lowest_rail

Peg is Json

// What has to be built to carry the rails.
pub table Work | label: Str {
  level        | "On open ground"
  cutting      | "In a cutting"
  tunnel       | "In a tunnel"
  embankment   | "On an embankment"
  bridge       | "On a bridge"
}

// The work from this peg to the next, which follows from the lie of the ground.
pub fn Peg.work(self) -> Work {
  claim (result == :tunnel) == (@ground > @rail + 14_000)
  claim (result == :cutting) == (@rail + 1000 < @ground <= @rail + 14_000)
  claim (result == :bridge) == (@ground < 0 or @ground < @rail - 11_000)

  // The train is never left in midair or inside a hill with nothing built for it.
  claim if result == :level { (@ground - @rail).abs() <= 1000 }

  // No river is ever dammed.
  claim if result == :embankment { 0 <= @ground < @rail }

  depth = @ground - @rail
  if @ground < 0 or depth < -11_000 { return :bridge }
  if depth < -1000 { return :embankment }
  if depth > 14_000 { return :tunnel }
  if depth > 1000 { :cutting } else { :level }
}

// The slope is measured between the pegs' real positions. It's squared, to avoid a square root.
spec fn is_gentle(from: Peg, to: Peg) -> Bool {
  (east, north, rise) = (to.x - from.x, to.y - from.y, to.rail - from.rail)
  (ruling_gradient * rise) * (ruling_gradient * rise) <= east * east + north * north
}

// The part of the line that's near the train.
pub type Line { pub readonly pegs: List<Peg> }
  claim @pegs.size >= 1
  // The line is never steeper than its ruling gradient, uphill or down.
  claim every i in 1..@pegs.size { is_gentle(@pegs[i - 1], @pegs[i]) }
  // It always gains ground to the east, so it never runs into itself.
  claim every i in 1..@pegs.size { @pegs[i - 1].x < @pegs[i].x }
  // Its rails never go under the water.
  claim every peg in @pegs { peg.rail > 0 }
  // Chains are counted with no gaps or repeats.
  claim every i in 0..@pegs.size { @pegs[i].chain == @pegs[0].chain + i }

pub fn Line.new(first: Peg) -> Line { Line { pegs: [first] } }

pub fn Line.first(self) -> Peg { @pegs[0] }
pub fn Line.last(self) -> Peg { @pegs[@pegs.size - 1] }

pub fn Line.peg(self, chain: Int) -> Peg {
  require @pegs[0].chain <= chain <= @pegs[@pegs.size - 1].chain
  claim result.chain == chain

  @pegs[chain - @pegs[0].chain]
}

// Lays one more chain, with its rails as near to `wanted_rail` as the rules allow.
pub fn Line.lay(edit self, heading: Heading, ground: Int, wanted_rail: Int) {
  claim @pegs.size == old @pegs.size + 1 and @pegs[..@pegs.size - 1] == old @pegs
  claim @last().ground == ground and @last().heading == heading
  claim if wanted_rail >= lowest_rail
      and (wanted_rail - (old @last()).rail).abs() <= greatest_rise {
    @last().rail == wanted_rail
  }

  last = @last()
  step = stride(heading)
  rise = (max(wanted_rail, lowest_rail) - last.rail).clamp(-greatest_rise, greatest_rise)
  (x, y) = (last.x + step.east, last.y + step.north)
  @pegs.push(Peg { chain: last.chain + 1, x, y, heading, ground, rail: last.rail + rise })
}

// Forgets the line that's before this chain, so that an endless journey fits in memory.
pub fn Line.forget_before(edit self, chain: Int) {
  require @first().chain <= chain <= @last().chain
  claim @pegs == (old @pegs)[chain - (old @first()).chain..]

  @pegs.remove_range(0, chain - @first().chain)
}
