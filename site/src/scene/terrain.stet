// The ground round the train, as square tiles that split in four as it comes near. A new tile
// starts out lying on its parent and slowly takes its own shape, so nothing jumps or cracks.
import ../land/cover { Cover, cover_at }
import ../numbers { Point, floor, length, map_distance, point, ramp }
import ../railway/earthworks { bareness, finished_height }
import ../railway/route { Route }
import ./color { Color }
import ./detail { full_detail }
import ./ground_colors { ground_color, scree }
import ./scatter { Patch, Prop, scatter }

pub const farthest_ground = 16_000.0
const largest_tile = 2048.0

// A tile splits when it's nearer than this. The first is for the largest tiles, and each one after
// it is for tiles of half the size. The smallest are 8 meters wide.
const split_distances = [28_000.0, 16_000.0, 7500.0, 2400.0, 950.0, 400.0, 160.0, 60.0, 0.0]

// A corner's own height, and the height of the parent tile at that spot.
pub data Corner { x: F64, y: F64, height: F64, inherited: F64 }

// One of a tile's two triangles, with its own color and the parent tile's.
pub data Half { cover: Cover, color: Color, inherited: Color }

// The corners run counterclockwise from the southwest, and a crease from there to the northeast
// divides the tile in half.
pub data Tile {
  level: Int,
  size: F64,
  center: Point,
  corners: List<Corner>,
  southeast: Half,
  northwest: Half,
  props: List<Prop> = [],
  quarters: List<Tile> = [],
  // Nothing in the tile can need splitting or joining until the viewer has traveled this far.
  settled_until: F64 = 0.0,
}

pub type Terrain {
  pub readonly tiles: List<Tile>,
  eye: Point = Point.zero(),
  traveled: F64 = 0.0,
  detail: F64 = full_detail,
}

pub fn Terrain.new() -> Terrain { Terrain { tiles: [] } }

// Splits and joins tiles to suit a viewer at `eye`, and puts the nearest first.
pub fn Terrain.center_on(edit self, route: Route, eye: Point, detail: F64 = full_detail) {
  // A change of detail moves the distances at which tiles split, just as traveling does.
  @traveled += map_distance(eye, @eye) + (detail - @detail).abs() * split_distances[0]
  @detail = detail
  if @tiles.is_empty() or square_of(eye, 64.0) != square_of(@eye, 64.0) {
    @cover_the_view(route, eye)
  }

  @eye = eye
  for edit tile in @tiles { tile.refine(route, eye, @traveled, detail) }
}

fn Terrain.cover_the_view(edit self, route: Route, eye: Point) {
  @tiles.retain(tile => gap(tile.center, largest_tile, eye) < farthest_ground)
  reach = floor(farthest_ground / largest_tile) + 1
  known = Set.of(@tiles.map(tile => square_of(tile.center, largest_tile)))
  (column, row) = square_of(eye, largest_tile)
  for east in column - reach..=column + reach {
    for north in row - reach..=row + reach {
      center = point(F64(east) + 0.5, F64(north) + 0.5, 0.0) * largest_tile
      if gap(center, largest_tile, eye) < farthest_ground and not known.has((east, north)) {
        @tiles.push(Tile(route, 0, largest_tile, center))
      }
    }
  }

  @tiles.sort_by(tile => floor(map_distance(tile.center, eye)))
}

fn square_of(place: Point, size: F64) -> (Int, Int) {
  (floor(place.x / size), floor(place.y / size))
}

// How far the nearest edge of a square is.
fn gap(center: Point, size: F64, eye: Point) -> F64 {
  length(
    max(0.0, (center.x - eye.x).abs() - size / 2.0),
    max(0.0, (center.y - eye.y).abs() - size / 2.0),
  )
}

const corner_ways = [(-1.0, -1.0), (1.0, -1.0), (1.0, 1.0), (-1.0, 1.0)]

fn Tile.new(route: Route, level: Int, size: F64, middle: Point) -> Tile {
  corners = corner_ways.map(((east, north)) => {
    (x, y) = (middle.x + east * size / 2.0, middle.y + north * size / 2.0)
    height = finished_height(route, x, y)
    Corner { x, y, height, inherited: height }
  })

  center = point(middle.x, middle.y, (corners[0].height + corners[2].height) / 2.0)
  [a, b, c, d] =
    corners.map(corner => point(corner.x, corner.y, corner.height)) else panic("a tile is square")
  Tile {
    level,
    size,
    center,
    corners,
    southeast: Half(route, a, b, c),
    northwest: Half(route, a, c, d),
  }
}

fn Half.new(route: Route, a: Point, b: Point, c: Point) -> Half {
  middle = (a + b + c) * (1.0 / 3.0)
  normal = (b - a).cross(c - a)
  slope = length(normal.x, normal.y) / normal.z

  // The railway keeps its verges and the sides of its cuttings clear of woods and crops.
  is_verge = route.approach(middle.x, middle.y, if slope > 0.3 { 36.0 } else { 14.0 }) is not none
  cover: Cover = if is_verge { :meadow } else { cover_at(route.country, middle, slope) }
  var color = ground_color(route.country, middle, cover)

  // Only a small tile fits on a cutting's side without spilling over the top or onto the verge.
  if is_verge and b.x - a.x <= 16.0 and route.approach(middle.x, middle.y, 10.0) is none {
    color = color.mix(scree(route.country, middle), bareness(route, middle.x, middle.y))
  }

  Half { cover, color, inherited: color }
}

fn Tile.refine(edit self, route: Route, eye: Point, traveled: F64, detail: F64) {
  if traveled < @settled_until { return }
  excess = gap(@center, @size, eye) - detail * split_distances[@level]
  @settled_until = traveled + excess.abs()
  if excess >= 0.0 { return @quarters.clear() }
  if @quarters.is_empty() { @quarters = @corners.map(corner => @quarter(route, corner)) }
  for edit quarter in @quarters {
    quarter.refine(route, eye, traveled, detail)
    @settled_until = min(@settled_until, quarter.settled_until)
  }
}

fn Tile.quarter(self, route: Route, toward: Corner) -> Tile {
  middle = @center.mix(point(toward.x, toward.y, 0.0), 0.5)
  var quarter = Tile(route, @level + 1, @size / 2.0, middle)
  surface = @corners.map(corner => point(corner.x, corner.y, corner.height))
  for edit corner in quarter.corners { corner.inherited = height_on(surface, corner.x, corner.y) }
  quarter.southeast.inherited = @color_at(middle.x + 1.0, middle.y)
  quarter.northwest.inherited = @color_at(middle.x - 1.0, middle.y)
  patch = Patch {
    center: quarter.center,
    size: quarter.size,
    cover: quarter.southeast.cover,
    reach: split_distances[@level],
  }

  quarter.props = @props.filter(prop => gap(middle, patch.size, point(prop.x, prop.y, 0.0)) == 0.0)
  quarter.props.append(scatter(route, patch))
  quarter
}

fn Tile.color_at(self, x: F64, y: F64) -> Color {
  if x - @center.x > y - @center.y { @southeast.color } else { @northwest.color }
}

// The height of a creased square, at a spot on the map that's inside it.
pub fn height_on(corners: [Point], x: F64, y: F64) -> F64 {
  size = corners[1].x - corners[0].x
  (east, north) = ((x - corners[0].x) / size, (y - corners[0].y) / size)
  side = if east > north { corners[1].z } else { corners[3].z }
  corners[0].z + (side - corners[0].z) * max(east, north) + (corners[2].z - side) * min(east, north)
}

// How much a spot on this tile still looks like the parent tile, from 0 to 1.
pub fn Tile.likeness(self, distance: F64) -> F64 {
  appears_at = split_distances[max(0, @level - 1)]
  ramp(0.72 * appears_at, appears_at, distance)
}

// The corners as they're seen from `eye`. The farthest ground sinks below the horizon.
pub fn Tile.surface(self, eye: Point, detail: F64) -> List<Point> {
  @corners.map(corner => {
    distance = length(corner.x - eye.x, corner.y - eye.y)
    height = corner.height + (corner.inherited - corner.height) * @likeness(distance / detail)
    point(corner.x, corner.y, height * (0.02 + 0.98 * ramp(farthest_ground, 12_000.0, distance)))
  })
}

// The height of the ground as it's drawn, or none if that spot is too far away to have a tile.
pub fn Terrain.height_at(self, x: F64, y: F64) -> F64? { @height_among(@tiles, point(x, y, 0.0)) }

fn Terrain.height_among(self, tiles: [Tile], spot: Point) -> F64? {
  tile = try tiles.first_where(it => gap(it.center, it.size, spot) == 0.0)
  if tile.quarters.is_empty() {
    return height_on(tile.surface(@eye, @detail), spot.x, spot.y)
  }

  @height_among(tile.quarters, spot)
}
