// The ground as the railway's builders left it.
import ../numbers { ease, mix }
import ./route { Route }

// The ground under the track is this far below the rails, in meters.
pub const ballast_depth = 0.6

const widest_cutting = 48.0
const cutting_floor = 6.5
const cutting_slope = 0.75

// A cutting runs this many chains into a tunnel, so that the portal hides its end.
const overrun = 0.6

pub fn finished_height(route: Route, x: F64, y: F64) -> F64 {
  natural = route.country.height(x, y)
  near = route.approach(x, y, widest_cutting) else return natural
  if route.work_at(near.chain - overrun) == :tunnel
      and route.work_at(near.chain + overrun) == :tunnel {
    return natural
  }

  bed = route.place_at(near.chain).z - ballast_depth
  cut = min(natural, bed + max(0.0, near.distance - cutting_floor) * cutting_slope)
  mix(cut, bed, yard_share(route, near.chain) * ease(widest_cutting, 26.0, near.distance))
}

// How much of a spot on a cutting's side is bare of turf, from 0 to 1. The deeper it was dug the
// barer it is, but the verge and a station's yard are kept in grass.
pub fn bareness(route: Route, x: F64, y: F64) -> F64 {
  near = route.approach(x, y, widest_cutting) else return 0.0
  height = finished_height(route, x, y)
  is_on_side = height > route.place_at(near.chain).z + 0.3
  if is_on_side { ease(1.0, 4.0, route.country.height(x, y) - height) } else { 0.0 }
}

// This is 1 in a station's yard, which is made level, and falls to 0 away from it.
fn yard_share(route: Route, chain: F64) -> F64 {
  var share = 0.0
  for stop in route.stops { share += ease(5.0, 3.0, (chain - F64(stop.chain)).abs()) }
  share
}
