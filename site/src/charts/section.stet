// The surveyor's section: the ground and the rails from the side, for a little way round the train.
import ../numbers { floor }
import ../railway/distance_posts { DistancePost, posts_between }
import ../railway/line { Peg }
import ../railway/route { Route }
import ../railway/survey { meters }
import ../scene/camera { Pixel, pixel }
import ../units { Units }
import ./stretches { Stretch, stretches_of, svg_points }

const chains_behind = 22
const chains_ahead = 122
const pixels_per_chain = 4.0
const pixels_per_meter = 0.6

// The strip is 56 pixels high, and at 1 in 40 the rails take 44 of them.
const half_height = 28.0

// These are in pixels: where words stand over the rails or under them, and the room that they take.
const over = -10.0
const under = 15.0
const ascent = 12.0
const descent = 2.5
const line_height = 12.5

// A post's number that's this near a station might touch its name.
const name_reach = 52.0

// `words_y` is how far below the rails the words stand.
pub data Halt { key name: Text, at: Pixel, words_y: F64 }
pub data Tick { key number: Int, at: Pixel, words_y: F64 }

// Its x is 0 at the peg that it was made for, and its y is 0 at the water's level. `middle` is the
// y that belongs in the middle of the strip, which is halfway between the highest and lowest rails.
pub data Section {
  middle: F64,
  ground: Text,
  stretches: List<Stretch>,
  ticks: List<Tick>,
  halts: List<Halt>,
}

pub fn plot(chains_on: F64, height: F64) -> Pixel {
  pixel(chains_on * pixels_per_chain, -height * pixels_per_meter)
}

fn on_rails(peg: Peg, chain: Int) -> Pixel { plot(F64(peg.chain - chain), meters(peg.rail)) }

fn foot_of(post: DistancePost, route: Route, chain: Int) -> Pixel {
  peg = floor(post.chain())
  on_rails(route.line.peg(peg), chain)
    .mix(on_rails(route.line.peg(peg + 1), chain), post.chain() - F64(peg))
}

pub fn Section.new(route: Route, chain: Int, units: Units) -> Section {
  from = max(route.line.first().chain, chain - chains_behind)
  to = min(route.line.last().chain, chain + chains_ahead)
  pegs = List.filled_by(to - from + 1, i => route.line.peg(from + i))
  surface = pegs.map(peg => plot(F64(peg.chain - chain), meters(peg.ground)))
  rails = pegs.map(peg => peg.rail).sorted()
  middle = plot(0.0, meters(rails[0] + rails[rails.size - 1]) / 2.0).y
  ticks = posts_between(from, to, units)
    .map(post => { Tick(post.number, foot_of(post, route, chain), middle) })

  Section {
    middle,
    ground: svg_points(surface + [to, from].map(end => plot(F64(end - chain), -100.0))),
    stretches: stretches_of(pegs, peg => on_rails(peg, chain)),
    ticks,
    halts: route.stops.filter_map(stop => {
      if not (from <= stop.chain <= to) { return none }
      Halt(stop.name, on_rails(route.line.peg(stop.chain), chain), middle, ticks)
    }),
  }
}

// A number goes under the rails, unless they're too near the bottom.
fn Tick.new(number: Int, at: Pixel, middle: F64) -> Tick {
  Tick {
    number,
    at,
    words_y: if at.y + under + descent <= middle + half_height { under } else { over },
  }
}

// A name goes over the rails, unless they're too near the top. If a number is there, it goes
// beyond.
fn Halt.new(name: Str, at: Pixel, middle: F64, ticks: [Tick]) -> Halt {
  side = if at.y + over - ascent >= middle - half_height { over } else { under }
  in_the_way =
    ticks.first_where(tick => tick.words_y == side and (tick.at.x - at.x).abs() < name_reach)
  number = in_the_way else return Halt { name, at, words_y: side }
  beyond = if side == over { -line_height } else { line_height }
  Halt { name, at, words_y: number.at.y - at.y + side + beyond }
}
