import ../journey { Journey }
import ../numbers { length, point }
import ./lineside { frame_at }

test "a wood is felled where the line runs through it" {
  journey = Journey(1)
  var trees = 0
  for chain in 0..200 {
    center = journey.route.place_at(F64(chain))
    for prop in scatter(journey.route, Patch { center, size: 64.0, cover: :wood, reach: 900.0 }) {
      expect length(prop.x - center.x, prop.y - center.y) > 17.0
      trees += 1
    }
  }

  expect trees > 50
}

test "a farm's hedges grow on the edges of its fields" {
  field = Patch { center: point(32.0, 64_032.0, 20.0), size: 64.0, cover: :farm, reach: 900.0 }
  props = scatter(Journey(1).route, field)
  expect props.size == 6 and props.all(prop => prop.x == 0.5 or prop.y == 64_000.5)
}

test "no tree grows between a station and its church" {
  journey = Journey(each(1, 22))
  church = journey.stop().church.foot(journey.route.country)
  center = church.mix(journey.route.place_at(F64(journey.stop().chain)), 0.4)
  expect scatter(journey.route, Patch { center, size: 64.0, cover: :wood, reach: 900.0 }).is_empty()
}

fn rocks_and_scrub_beside(route: Route, chain: F64, left: F64) -> List<Prop> {
  center = frame_at(route, chain).at(0.0, left, 0.0)
  scatter(route, Patch { center, size: 16.0, cover: :meadow, reach: 160.0 })
    .filter(prop => prop.species is :rock | :scrub)
}

test "rock and scrub are on both sides of a deep cutting, and not on a bank or in a station's yard" {
  (route, left) = (Journey(22).route, each(14.0, -14.0))
  found = [816.5, 817.5, 818.5].flat_map(chain => rocks_and_scrub_beside(route, chain, left))
  expect Set.of(found.map(prop => prop.species)).size == 2 and found.size > 8
  expect found.all(prop => route.approach(prop.x, prop.y, 8.0) is none)
  expect [445.0, 661.0].all(chain => rocks_and_scrub_beside(route, chain, left).is_empty())
}
