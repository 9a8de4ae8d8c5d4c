// The surveyor's section: the ground and the rails from the side, for a little way round the train.
import ../railway/line { Peg }
import ../railway/mileposts { mileposts_between }
import ../railway/route { Route }
import ../railway/survey { meters }
import ../scene/camera { Pixel, pixel }
import ./stretches { Stretch, stretches_of, svg_points }

const chains_behind = 22
const chains_ahead = 122
const pixels_per_chain = 4.0
const pixels_per_meter = 0.6

pub data Halt { key name: Text, at: Pixel }
pub data Tick { key mile: Int, at: Pixel }

// Its x is 0 at the peg that it was made for, and its y is 0 at the water's level.
pub data Section { ground: Text, stretches: List<Stretch>, ticks: List<Tick>, halts: List<Halt> }

pub fn plot(chains_on: F64, height: F64) -> Pixel {
  pixel(chains_on * pixels_per_chain, -height * pixels_per_meter)
}

fn on_rails(peg: Peg, chain: Int) -> Pixel { plot(F64(peg.chain - chain), meters(peg.rail)) }

pub fn Section.new(route: Route, chain: Int) -> Section {
  from = max(route.line.first().chain, chain - chains_behind)
  to = min(route.line.last().chain, chain + chains_ahead)
  pegs = List.filled_by(to - from + 1, i => route.line.peg(from + i))
  surface = pegs.map(peg => plot(F64(peg.chain - chain), meters(peg.ground)))
  Section {
    ground: svg_points(surface + [to, from].map(end => plot(F64(end - chain), -100.0))),
    stretches: stretches_of(pegs, peg => on_rails(peg, chain)),
    ticks: mileposts_between(from, to)
      .map(post => Tick { mile: post.mile, at: on_rails(route.line.peg(post.chain), chain) }),
    halts: route.stops.filter_map(stop => {
      if not (from <= stop.chain <= to) { return none }
      Halt { name: stop.name, at: on_rails(route.line.peg(stop.chain), chain) }
    }),
  }
}
