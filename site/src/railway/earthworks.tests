import ../land/country { Country }
import ./route { start_of_line }

test "the ground is dug away from the track, except over a tunnel" {
  country = Country(each(1, 2, 3))
  var route = Route(country, start_of_line(country))
  route.center_on(2)
  for chain in 1..route.line.last().chain - 1 {
    track = route.place_at(F64(chain) + 0.5)
    ground = finished_height(route, track.x, track.y)
    if route.line.peg(chain).work() != :tunnel {
      expect ground < track.z
    } else if [chain - 1, chain + 1].all(near => route.line.peg(near).work() == :tunnel) {
      expect ground > track.z + 10.0
    }
  }
}
