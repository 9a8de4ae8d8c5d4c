import ../numbers { map_distance }

fn route_to(town_number: Int) -> Route {
  var route = Route(Country(4), start_of_line(Country(4)))
  for number in 1..=town_number { route.center_on(number) }
  route
}

test "a route keeps five stops, however far it has come" {
  route = route_to(9)
  expect route.stops.map(stop => stop.town) == [7, 8, 9, 10, 11]
  expect route.line.first().chain == route.stop(7).chain
  expect route.stops.all(stop => stop.church.name.ends_with(", {stop.name}"))
}

test "a route that's made again from its origin has the very same pegs" {
  route = route_to(6)
  var again = Route(route.country, route.origin())
  again.center_on(6)
  expect again.line.pegs == route.line.pegs
}

test "the rounded track that the train rides on is no steeper than 1 in 40" {
  route = route_to(2)
  for tenth in 10..(route.line.last().chain - 1) * 10 {
    (here, next) = (route.place_at(F64(tenth) / 10.0), route.place_at(F64(tenth + 1) / 10.0))
    expect 40.0 * (next.z - here.z).abs() <= map_distance(here, next)
  }
}

test "a spot beside the track is as far from the line as it was put" {
  route = route_to(1)
  (track, way) = (route.place_at(100.5), route.direction_at(100.5))
  (x, y) = (track.x - 12.0 * way.y, track.y + 12.0 * way.x)
  approach = route.approach(x, y, 30.0) else panic("the line wasn't found")
  expect (approach.distance - 12.0).abs() < 0.1 and (approach.chain - 100.5).abs() < 0.05
  expect route.approach(x, y, 11.0) is none
}
