import ../journey { Journey }
import ../numbers { map_distance }
import ../railway/route { rail_point }

test "a town's houses are on dry land, and none is on the line" {
  route = Journey(each(1..6)).route
  houses = houses_round(route, route.stop(2).church)
  expect houses.size > 25
  for house in houses {
    expect house.foot.z > 0.0
    expect route.line.pegs.all(peg => map_distance(rail_point(peg), house.foot) > 25.0)
  }
}
