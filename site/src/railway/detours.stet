// Takes a route round a building that stands in its way. A detour has the same strides in another
// order, so it reaches the same station at the same mileage, and no saved place is lost by it.
import ../land/country { Country }
import ../land/landmarks { Landmark, ground_plan, landmark_in }
import ../land/plots { Plot, plot_meters }
import ../numbers { Point, floor, length }
import ./line { Heading, Peg }
import ./survey { path_of, sharpest_turn }

// A building keeps this many meters from the middle of the track, which is half a bridge's width.
const clearance = 4.2

// This many chains at each end of a route are beside a platform, and stay as they are.
const platform_chains = 5

// Reverses the shortest run of headings that clears the way, and takes a tighter curve than usual
// only if it has to. Returns none if no run will do.
pub fn clear_headings(country: Country, start: Peg, headings: [Heading]) -> List<Heading>? {
  claim if result is some(cleared) { is_permutation(cleared, headings) }

  var known = Map<Plot, Landmark?>()
  blocked = first_blocked(country, edit known, path_of(start, headings)) else return copy headings
  for (from, to) in runs_round(headings, blocked) {
    var detour: List<Heading> = headings
    for i in 0..(to - from) / 2 { detour.swap(from + i, to - 1 - i) }
    if first_blocked(country, edit known, path_of(start, detour)) is none { return detour }
  }

  none
}

// The runs that could be reversed to move a peg, with the gentlest and then the shortest first.
fn runs_round(headings: [Heading], peg: Int) -> List<(Int, Int)> {
  var runs = List<(Int, Int)>()
  for from in platform_chains..=peg {
    for to in peg + 1..=headings.size - platform_chains { runs.push((from, to)) }
  }

  runs.sorted_by(((from, to)) => (tightness(headings, from, to), to - from))
}

// How many times sharper than the usual limit the turns at the ends of a reversed run would be.
fn tightness(headings: [Heading], from: Int, to: Int) -> Int {
  way_in = (headings[to - 1] - headings[from - 1]).abs()
  way_out = (headings[to] - headings[from]).abs()
  max(1, max(way_in, way_out).ceil_div(sharpest_turn))
}

// The first peg whose chain comes too near a building. `known` saves searching a plot twice.
fn first_blocked(country: Country, edit known: Map<Plot, Landmark?>, path: [Point]) -> Int? {
  for i in 1..path.size {
    (column, row) = (floor(path[i].x / F64(plot_meters)), floor(path[i].y / F64(plot_meters)))
    plot = Plot { column, row }
    if not known.has(plot) { known[plot] = landmark_in(country, plot) }
    if known[plot] is some(landmark) and is_in_the_way(landmark, path[i - 1], path[i]) { return i }
  }

  none
}

fn is_in_the_way(landmark: Landmark, from: Point, to: Point) -> Bool {
  if gap(landmark, from) > 30.0 { return false }
  List.filled_by(21, i => from.mix(to, F64(i) / 20.0)).any(spot => gap(landmark, spot) < clearance)
}

fn gap(landmark: Landmark, spot: Point) -> F64 {
  (west, east, aside) = ground_plan(landmark.kind)
  (x, y) = (spot.x - F64(landmark.x), spot.y - F64(landmark.y))
  length(x - x.clamp(-west, east), y - y.clamp(-aside, aside))
}
