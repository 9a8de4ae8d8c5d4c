// Draws the terrain's tiles from near to far, leaving out those that nearer ground hides.
import ../numbers { Point, length, map_distance, point }
import ./color { Color }
import ./sketch { Sketch }
import ./skyline { Skyline }
import ./terrain { Terrain, Tile }
import ./water { Pools, add_ripples }

// What has been learned about the picture from the ground that's in it.
pub data Landscape { skyline: Skyline, pools: Pools, hours: F64 }

pub fn draw_landscape(edit sketch: Sketch, terrain: Terrain, hours: F64) -> Landscape {
  skyline = Skyline(sketch.camera.width, sketch.camera.height)
  var landscape = Landscape { skyline, pools: Pools(sketch.camera.width), hours }
  for tile in terrain.tiles { landscape.visit(edit sketch, tile) }
  landscape
}

fn Landscape.visit(edit self, edit sketch: Sketch, tile: Tile) {
  if not sketch.camera.may_see(tile.center, 0.72 * tile.size + 6.0) { return }
  if tile.quarters.is_empty() { return @draw_tile(edit sketch, tile) }
  nearest =
    nearest_quarter(sketch.camera.eye.x > tile.center.x, sketch.camera.eye.y > tile.center.y)
  for step in [0, 1, 3, 2] { @visit(edit sketch, tile.quarters[(nearest + step) % 4]) }
}

table nearest_quarter(is_east: Bool, is_north: Bool) -> Int {
  false | false => 0
  true  | false => 1
  true  | true  => 2
  false | true  => 3
}

fn Landscape.draw_tile(edit self, edit sketch: Sketch, tile: Tile) {
  eye = sketch.camera.eye
  surface = tile.surface(eye)
  if @hides(sketch, surface, 0.0) { return }

  // A tile is sorted by its farthest corner, so that it's painted before whatever stands on it.
  half = tile.size / 2.0
  sketch.distance =
    length((tile.center.x - eye.x).abs() + half, (tile.center.y - eye.y).abs() + half)
  color = tile.color.mix(tile.inherited_color, tile.likeness(map_distance(tile.center, eye) - half))
  top = max(max(surface[0].z, surface[1].z), max(surface[2].z, surface[3].z))
  for corners in [[surface[0], surface[1], surface[2]], [surface[0], surface[2], surface[3]]] {
    if corners.all(corner => corner.z >= 0.0) {
      @draw_land(edit sketch, corners, color, tile.size)
    } else {
      @pools.add(sketch.camera.outline(corners.map(corner => point(corner.x, corner.y, 0.0))))
      @draw_land(edit sketch, above_water(corners), color, tile.size)
    }
  }

  if top < 0.0 and tile.size < 100.0 { add_ripples(edit sketch, tile.center, tile.size, @hours) }
}

// Whether the ground so far hides a tile, along with anything on it that's up to `height` tall.
fn Landscape.hides(self, sketch: Sketch, surface: [Point], height: F64) -> Bool {
  var left = F64.infinity(), right = -F64.infinity(), top = F64.infinity()
  for corner in surface {
    spot = sketch.camera.project(point(corner.x, corner.y, max(0.0, corner.z) + height))
      else return false
    left = min(left, spot.x)
    right = max(right, spot.x)
    top = min(top, spot.y)
  }

  @skyline.covers(left, right, top - 1.0)
}

fn Landscape.draw_land(edit self, edit sketch: Sketch, corners: [Point], color: Color, size: F64) {
  if corners.size < 3 { return }
  shaded = sketch.face_ink(corners, color) else return
  outline = sketch.camera.outline(corners)
  @skyline.raise(outline, sketch.distance)
  sketch.add(:facet(outline, shaded))
  if corners.any(corner => @pools.may_mirror(sketch.camera, corner, size / 2.0)) {
    sketch.reflect(corners, shaded)
  }
}

// The part of a triangle that's dry.
fn above_water(corners: [Point]) -> List<Point> {
  var dry = List<Point>()
  for i, from in corners {
    to = corners[(i + 1) % corners.size]
    if from.z > 0.0 { dry.push(from) }
    if (from.z > 0.0) != (to.z > 0.0) { dry.push(from.mix(to, from.z / (from.z - to.z))) }
  }

  dry
}

expect above_water([point(0.0, 0.0, 1.0), point(4.0, 0.0, -1.0), point(0.0, 4.0, -3.0)])
  == [point(0.0, 0.0, 1.0), point(2.0, 0.0, 0.0), point(0.0, 1.0, 0.0)]
