// A sheet of the survey's map, which is centered on the stretch that the train is on. North is up.
import ../land/country { Country }
import ../numbers { Point, ease, point }
import ../railway/route { Route, rail_point }
import ../scene/camera { Pixel, pixel }
import ../scene/color { Ink, hex, ink }
import ./stretches { Stretch, stretches_of, svg_points }

pub const sheet_width = 340
pub const sheet_height = 300
const meters_per_pixel = 44.0

pub data Sheet { center: Point }

pub fn Sheet.new(route: Route, town: Int) -> Sheet {
  (from, to) = (route.stop(town - 1).chain, route.stop(town).chain)
  Sheet { center: rail_point(route.line.peg(from)).mix(rail_point(route.line.peg(to)), 0.55) }
}

pub fn Sheet.plot(self, place: Point) -> Pixel {
  offset = pixel(place.x - @center.x, @center.y - place.y) * (1.0 / meters_per_pixel)
  pixel(F64(sheet_width / 2), F64(sheet_height / 2)) + offset
}

pub fn Sheet.place_under(self, spot: Pixel) -> Point {
  @center
    + point(spot.x - F64(sheet_width / 2), F64(sheet_height / 2) - spot.y, 0.0) * meters_per_pixel
}

pub fn Sheet.line(self, route: Route) -> List<Stretch> {
  stretches_of(route.line.pegs, peg => @plot(rail_point(peg)))
}

// The routes to a town that the survey turned down.
pub fn Sheet.trials(self, route: Route, town: Int) -> List<Text> {
  route.stop(town).trials.map(path => svg_points(path.map(place => @plot(place))))
}

// The land's color by its height, shaded as if it were lit from the northwest.
pub fn Sheet.relief_at(self, country: Country, spot: Pixel) -> Ink {
  place = @place_under(spot)
  height = country.height(place.x, place.y)
  tilt = (country.height(place.x + 40.0, place.y - 40.0) - height) / 57.0
  low = hex(0xd4e0ac).mix(hex(0xe8d4a0), ease(10.0, 130.0, height))
  land = low
    .mix(hex(0xc4a888), ease(130.0, 600.0, height))
    .mix(hex(0xfaf6f0), ease(650.0, 1100.0, height))
  shaded = land * (1.0 + 0.16 * tilt / (0.2 + tilt.abs()))
  ink(hex(0x94c0d8).mix(shaded, ease(-3.0, 3.0, height)))
}

test "north is up and east is right, at 44 meters to a pixel" {
  sheet = Sheet { center: point(1000.0, 1000.0, 0.0) }
  expect sheet.plot(point(1440.0, 1880.0, 0.0)) == pixel(180.0, 130.0)
  expect sheet.place_under(pixel(180.0, 130.0)) == point(1440.0, 1880.0, 0.0)
}
