// Draws the terrain's tiles from near to far, leaving out those that nearer ground hides.
import ../numbers { Point, length, map_distance, point }
import ./color { Ink, are_alike }
import ./props { draw_prop }
import ./sketch { Sketch }
import ./skyline { Skyline }
import ./terrain { Terrain, Tile, height_on }
import ./water { Pools, add_ripple }

// What has been learned about the picture from the ground that's in it.
pub data Landscape { skyline: Skyline, pools: Pools, hours: F64 }

pub fn draw_landscape(edit sketch: Sketch, terrain: Terrain, hours: F64) -> Landscape {
  skyline = Skyline(sketch.camera.width, sketch.camera.height)
  var landscape = Landscape { skyline, pools: Pools(sketch.camera.width), hours }
  for tile in terrain.tiles { landscape.visit(edit sketch, tile) }
  landscape
}

fn Landscape.visit(edit self, edit sketch: Sketch, tile: Tile) {
  if not sketch.camera.may_see(tile.center, 0.72 * tile.size + 6.0) { return }
  if tile.quarters.is_empty() { return @draw_tile(edit sketch, tile) }
  nearest =
    nearest_quarter(sketch.camera.eye.x > tile.center.x, sketch.camera.eye.y > tile.center.y)
  for step in [0, 1, 3, 2] { @visit(edit sketch, tile.quarters[(nearest + step) % 4]) }
}

table nearest_quarter(is_east: Bool, is_north: Bool) -> Int {
  false | false => 0
  true  | false => 1
  true  | true  => 2
  false | true  => 3
}

fn Landscape.draw_tile(edit self, edit sketch: Sketch, tile: Tile) {
  surface = tile.surface(sketch.camera.eye, sketch.detail)
  for prop in tile.props {
    foot = point(prop.x, prop.y, height_on(surface, prop.x, prop.y))
    if foot.z < 0.3 or @hides_top(sketch, foot, prop.height) { continue }
    draw_prop(
      edit sketch,
      prop,
      foot,
      foot.z < 20.0 and @pools.may_mirror(sketch.camera, foot, prop.height),
    )
  }

  if not @hides(sketch, surface) { @draw_ground(edit sketch, tile, surface) }
}

// Whether the ground so far hides all of a prop.
fn Landscape.hides_top(self, sketch: Sketch, foot: Point, height: F64) -> Bool {
  relative = sketch.camera.relative(point(foot.x, foot.y, foot.z + height))
  if relative.y < height { return false }
  top = sketch.camera.flatten(relative)
  spread = height * sketch.camera.focal / relative.y
  @skyline.covers(top.x - spread, top.x + spread, top.y)
}

fn Landscape.draw_ground(edit self, edit sketch: Sketch, tile: Tile, surface: [Point]) {
  eye = sketch.camera.eye

  // A tile is sorted by its farthest corner, so that it's painted before whatever stands on it.
  half = tile.size / 2.0
  sketch.distance =
    length((tile.center.x - eye.x).abs() + half, (tile.center.y - eye.y).abs() + half)
  likeness = tile.likeness((map_distance(tile.center, eye) - half) / sketch.detail)
  (southeast, northwest) =
    ([surface[0], surface[1], surface[2]], [surface[0], surface[2], surface[3]])
  first = sketch.face_ink(southeast, tile.southeast.color.mix(tile.southeast.inherited, likeness))
  second = sketch.face_ink(northwest, tile.northwest.color.mix(tile.northwest.inherited, likeness))
  if surface.any(corner => corner.z < 0.0) { @draw_water(edit sketch, tile, surface) }
  is_mirrored = @pools.may_mirror(sketch.camera, tile.center, 0.72 * tile.size)

  // Most tiles are nearly flat, and are quicker to paint in one piece.
  if first is some(one) and second is some(other) and are_alike(one, other) {
    return @draw_land(edit sketch, surface, one, is_mirrored)
  }

  if first is some(shaded) { @draw_land(edit sketch, southeast, shaded, is_mirrored) }
  if second is some(shaded) { @draw_land(edit sketch, northwest, shaded, is_mirrored) }
}

fn Landscape.draw_water(edit self, edit sketch: Sketch, tile: Tile, surface: [Point]) {
  @pools.add(sketch.camera.outline(surface.map(corner => point(corner.x, corner.y, 0.0))))
  if tile.size < 100.0 and surface.all(corner => corner.z < 0.0) {
    add_ripple(edit sketch, tile.center, tile.size, @hours)
  }
}

// Whether the ground so far hides all of a tile.
fn Landscape.hides(self, sketch: Sketch, surface: [Point]) -> Bool {
  var left = F64.infinity(), right = -F64.infinity(), top = F64.infinity()
  for corner in surface {
    spot = sketch.camera.project(point(corner.x, corner.y, max(0.0, corner.z))) else return false
    left = min(left, spot.x)
    right = max(right, spot.x)
    top = min(top, spot.y)
  }

  @skyline.covers(left, right, top - 1.0)
}

fn Landscape.draw_land(
  edit self,
  edit sketch: Sketch,
  corners: [Point],
  shaded: Ink,
  is_mirrored: Bool,
) {
  if corners.any(corner => corner.z < 0.0) {
    dry = above_water(corners)
    if dry.size >= 3 { @draw_land(edit sketch, dry, shaded, is_mirrored) }
    return
  }

  outline = sketch.camera.outline(corners)
  @skyline.raise(outline, sketch.distance)
  sketch.add_as(:ground, :facet(outline, shaded))
  if is_mirrored { sketch.reflect(corners, shaded) }
}

// The part of a polygon that's dry.
fn above_water(corners: [Point]) -> List<Point> {
  var dry = List<Point>()
  for i, from in corners {
    to = corners[(i + 1) % corners.size]
    if from.z > 0.0 { dry.push(from) }
    if (from.z > 0.0) != (to.z > 0.0) {
      dry.push(Point { ..from.mix(to, from.z / (from.z - to.z)), z: 0.0 })
    }
  }

  dry
}

expect above_water([point(0.0, 0.0, 1.0), point(4.0, 0.0, -1.0), point(0.0, 4.0, -3.0)])
  == [point(0.0, 0.0, 1.0), point(2.0, 0.0, 0.0), point(0.0, 1.0, 0.0)]
