import ../journey { Journey }
import ../numbers { length, point }

test "a wood is felled where the line runs through it" {
  journey = Journey(1)
  var trees = 0
  for chain in 0..200 {
    center = journey.route.place_at(F64(chain))
    for prop in scatter(journey.route, Patch { center, size: 64.0, cover: :wood, reach: 900.0 }) {
      expect length(prop.x - center.x, prop.y - center.y) > 17.0
      trees += 1
    }
  }

  expect trees > 50
}

test "a farm's hedges grow on the edges of its fields" {
  field = Patch { center: point(32.0, 64_032.0, 20.0), size: 64.0, cover: :farm, reach: 900.0 }
  props = scatter(Journey(1).route, field)
  expect props.size == 6 and props.all(prop => prop.x == 0.5 or prop.y == 64_000.5)
}

test "no tree grows between a station and its church" {
  journey = Journey(each(1, 22))
  church = journey.stop().church.foot(journey.route.country)
  center = church.mix(journey.route.place_at(F64(journey.stop().chain)), 0.4)
  expect scatter(journey.route, Patch { center, size: 64.0, cover: :wood, reach: 900.0 }).is_empty()
}
