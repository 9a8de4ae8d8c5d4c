// The train from outside, as the passenger sees it on a curve or with her head out of the window.
import ../numbers { floor, point }
import ../railway/route { Route, chain_meters }
import ./color { hex, ink }
import ./cutouts { cutout_at }
import ./lineside { begin_part, frame_at }
import ./sketch { Sketch }
import ./solids { Frame, Glazing, block, bulk, walls, windows }

const coach_chains = 0.9
const coaches_ahead = 3
const coaches_behind = 3
const engine_chains = 3.5

const maroon = hex(0x8c2c30)
const cream = hex(0xf4e4bc)
const charcoal = hex(0x34343a)

// Draws the coaches that are in a tunnel, or those that aren't.
pub fn draw_coaches(edit sketch: Sketch, route: Route, chain: F64, are_underground: Bool) {
  for coach in -coaches_behind..=coaches_ahead {
    at = chain + F64(coach) * coach_chains
    if (route.work_at(at) == :tunnel) == are_underground {
      draw_coach(edit sketch, frame_at(route, at))
    }
  }
}

// Draws as much of the train as is in the open.
pub fn draw_train(edit sketch: Sketch, route: Route, chain: F64) {
  draw_coaches(edit sketch, route, chain, are_underground: false)
  if route.work_at(chain + engine_chains) != :tunnel {
    draw_engine(edit sketch, frame_at(route, chain + engine_chains))
  }

  draw_steam(edit sketch, route, chain + engine_chains + 0.3)
}

// A coach has only outward faces, so the passenger's own doesn't block her view from inside it.
fn draw_coach(edit sketch: Sketch, frame: Frame) {
  half_length = coach_chains * chain_meters / 2.0 - 0.3
  if not begin_part(edit sketch, frame.origin, half_length + 1.0, :standing) { return }
  walls(edit sketch, frame, bulk(half_length - 1.0, 1.1, 1.0), charcoal)
  for (bottom, top, color) in [
    (1.0, 2.1, maroon),
    (2.1, 3.3, cream),
    (3.3, 3.5, maroon),
    (3.5, 3.7, charcoal),
  ] {
    block(edit sketch, frame.moved(0.0, 0.0, bottom), bulk(half_length, 1.4, top - bottom), color)
  }

  windows(edit sketch, frame, bulk(half_length, 1.4, 3.5), Glazing {
    count: 9,
    sill: 2.35,
    width: 1.1,
    height: 0.7,
  })
}

fn draw_engine(edit sketch: Sketch, frame: Frame) {
  green = hex(0x2c6c48)
  tender = (-3.5, bulk(2.8, 1.35, 3.0), green)
  cab = (0.8, bulk(1.2, 1.35, 3.8), green)
  boiler = (5.0, bulk(3.0, 0.95, 3.2), green)
  chimney = (8.4, bulk(0.4, 0.4, 4.3), charcoal)
  for (x, size, color) in [tender, cab, boiler, chimney] {
    if begin_part(edit sketch, frame.at(x, 0.0, 0.0), 4.0, :standing) {
      block(edit sketch, frame.moved(x, 0.0, 0.0), size, color)
    }
  }
}

// A puff is left at each quarter chain, and swells and rises as the engine draws away from it.
fn draw_steam(edit sketch: Sketch, route: Route, chimney: F64) {
  newest = floor(chimney * 4.0)
  for puff in newest - 23..=newest {
    left_at = F64(puff) / 4.0
    age = (chimney - left_at) / 6.0
    wander =
      point((F64(puff) * 2.4).sin(), (F64(puff) * 1.7).sin(), (F64(puff) * 3.9).sin()) * (2.5 * age)
    place = route.place_at(left_at) + wander + point(0.0, 0.0, 4.6 + 11.0 * age.sqrt())
    if route.work_at(left_at) == :tunnel or not begin_part(edit sketch, place, 7.0, :standing) {
      continue
    }

    cloud = cutout_at(sketch.camera, place, 0.9 + 5.0 * age) else continue
    sketch.add(
      cloud.oval(
        0.0,
        0.0,
        1.15,
        0.9,
        ink(sketch.daylight.colors.cloud, opacity: 0.75 * (1.0 - age) * (1.0 - age)),
      )
    )
  }
}
