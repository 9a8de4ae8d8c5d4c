// How things that belong to the railway are placed along it, and in what order they're painted.
import ../numbers { Point }
import ../railway/route { Route, chain_meters }
import ./sketch { Sketch }
import ./solids { Frame }

// The railway's parts are long and lie on one another, so their distances alone don't sort them.
// Each tier is treated as this many meters nearer than it is.
pub table Tier | lead: F64 {
  formation    | 22.0
  track        | 34.0
  standing     | 46.0
}

// Axes whose origin is between the rails, with x along the line and y to the left of it.
pub fn frame_at(route: Route, chain: F64) -> Frame {
  gradient = (route.place_at(chain + 0.5).z - route.place_at(chain - 0.5).z) / chain_meters
  Frame { origin: route.place_at(chain), along: Point { ..route.direction_at(chain), z: gradient } }
}

// Begins a part of the railway, and returns whether any of it might be in the picture.
pub fn begin_part(edit sketch: Sketch, place: Point, radius: F64, tier: Tier) -> Bool {
  is_in_view = sketch.begin(place, radius)
  sketch.distance -= tier.lead
  is_in_view
}
