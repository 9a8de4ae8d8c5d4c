// The houses round each church, which take whatever ground is flat, dry and clear of the line.
import ../land/dice { Dice }
import ../land/landmarks { Landmark }
import ../land/plots { Plot }
import ../numbers { Point, ease, length, point }
import ../railway/route { Route }
import ../railway/survey { meters }
import ./color { Color, hex, ink }
import ./cutouts { cutout_at }
import ./sketch { Sketch }
import ./skyline { Skyline }
import ./solids { Bulk, Frame, Glazing, bulk, gabled, walls, windows }
import ./terrain { Terrain }

const farthest_house = 4800.0
const town_radius = 215.0
const village_radius = 115.0
const lot_meters = 30.0

const wall_colors = [hex(0xfff6e4), hex(0xf4dcae), hex(0xf0c4b0), hex(0xfff6e4), hex(0xc88868)]
const roof_colors = [hex(0xb85438), hex(0xa04c3c), hex(0x5c6478), hex(0xcc7444)]

data House { foot: Point, along: Point, size: Bulk, wall: Color, roof: Color }

pub type Settlements { houses: Map<Plot, List<House>> }

pub fn Settlements.new() -> Settlements { Settlements { houses: Map() } }

// Builds the settlements that have come into range, and forgets those that have left it.
pub fn Settlements.center_on(edit self, route: Route, landmarks: [Landmark], eye: Point) {
  for church in landmarks {
    if church.kind is not :town | :village { continue }

    // Houses can't be placed until it's known where the line goes.
    is_surveyed = F64(church.x) + 2.0 * town_radius < meters(route.line.last().x)
    if length(F64(church.x) - eye.x, F64(church.y) - eye.y) > farthest_house + town_radius {
      _ = @houses.swap_remove(church.plot)
    } else if is_surveyed and not @houses.has(church.plot) {
      @houses[church.plot] = houses_round(route, church)
    }
  }
}

fn houses_round(route: Route, church: Landmark) -> List<House> {
  radius = if church.kind == :town { town_radius } else { village_radius }
  var houses = List<House>()
  for column in -7..=7 {
    for row in -7..=7 {
      // A street runs from the church to the station, and there's a churchyard.
      if column == 0 or (row == 0 and column == 1) { continue }
      dice = route.country.dice_for(:scatter).at(church.x + column, church.y + row)
      east = (F64(column) + dice.between(0, -0.2, 0.2)) * lot_meters
      north = (F64(row) + dice.between(1, -0.2, 0.2)) * lot_meters
      if length(east, north) > radius * dice.between(2, 0.2, 1.0) { continue }
      foot = route.country.ground(F64(church.x) + east, F64(church.y) + north)
      if can_build(route, foot) { houses.push(House(foot, dice)) }
    }
  }

  houses
}

fn can_build(route: Route, foot: Point) -> Bool {
  is_flat = [(10.0, 0.0), (0.0, 10.0)].all(((east, north)) => {
    (route.country.height(foot.x + east, foot.y + north) - foot.z).abs() < 1.8
  })

  is_flat and foot.z > 2.0 and route.approach(foot.x, foot.y, 30.0) is none
}

fn House.new(foot: Point, dice: Dice) -> House {
  angle = (90.0 * F64(dice.below(3, 2)) + dice.between(4, -12.0, 12.0)).to_radians()
  House {
    foot,
    along: point(angle.cos(), angle.sin(), 0.0),
    size: bulk(
      dice.between(5, 5.0, 8.5),
      dice.between(6, 3.2, 4.2),
      if dice.throw(7) < 0.6 { 6.2 } else { 3.6 },
    ),
    wall: wall_colors[dice.below(8, wall_colors.size)],
    roof: roof_colors[dice.below(9, roof_colors.size)],
  }
}

pub fn Settlements.draw(self, edit sketch: Sketch, terrain: Terrain, skyline: Skyline) {
  for _, houses in @houses {
    for house in houses {
      if not sketch.begin(house.foot, 15.0) or sketch.distance >= farthest_house { continue }
      above = sketch.camera.project(house.foot + point(0.0, 0.0, 22.0))
      if sketch.distance > 400.0 and above is some(spot) and skyline.hides(spot, sketch.distance) {
        continue
      }

      ground = terrain.height_at(house.foot.x, house.foot.y) else continue
      scale = ease(farthest_house, 0.85 * farthest_house, sketch.distance)
        * (1.0 + sketch.distance / 7000.0)
      draw_house(edit sketch, house, Frame {
        origin: Point { ..house.foot, z: ground },
        along: house.along,
        scale,
      })
    }
  }
}

fn draw_house(edit sketch: Sketch, house: House, frame: Frame) {
  gabled(edit sketch, frame, house.size, house.wall, house.roof)
  if sketch.distance < 700.0 {
    for sill in [1.1, 3.9] {
      row = Glazing { count: if house.size.x > 7.0 { 4 } else { 3 }, sill, width: 1.2, height: 1.5 }
      if sill < house.size.z { windows(edit sketch, frame, house.size, row) }
    }

    ridge = frame.moved(0.6 * house.size.x, 0.0, house.size.z + 0.85 * house.size.y)
    walls(edit sketch, ridge, bulk(0.6, 0.4, 1.6), hex(0xa8644c))
  } else if sketch.daylight.darkness > 0.0 {
    lamp = cutout_at(sketch.camera, frame.origin, frame.scale) else return
    sketch.add(lamp.oval(0.0, 2.5, 1.7, 1.5, ink(hex(0xffd27a), opacity: sketch.daylight.darkness)))
  }
}
