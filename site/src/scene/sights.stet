// Works out which of the landmarks that are drawn count as in view, and where their rings go.
import ../land/plots { Plot }
import ../numbers { round }
import ../rings { ring_over, ring_radius }
import ./camera { Camera, Pixel, pixel }
import ./compartment { Compartment }
import ./figures { Figure, close_size }
import ./outlines { clipped, encloses, moved_inside, nearest_on }
import ./sketch { Layer, Role }
import ./skyline { Skyline }

// A landmark that's in view, and the middle of its ring.
pub data Sight { figure: Figure, ring: Pixel }

pub fn Sight.plot(self) -> Plot { @figure.landmark.plot }

// What may come between her and a landmark. The `layers` are the whole sketch's, in any order. The
// `obstacles` are the portals' and the train's.
pub type Sightlines {
  camera: Camera,
  compartment: Compartment,
  skyline: read Skyline,
  layers: [Layer],
  obstacles: List<Layer>,
}

pub fn Sightlines.new(
  camera: Camera,
  compartment: Compartment,
  skyline: Skyline,
  layers: [Layer],
) -> Sightlines {
  obstacles = layers.filter(layer => layer.role is :portal | :train)
  Sightlines { camera, compartment, skyline, layers, obstacles }
}

// Returns none if the landmark isn't in view.
pub fn Sightlines.sight_of(self, figure: Figure) -> Sight? {
  if figure.is_close { return Sight { figure, ring: try @close_ring(figure) } }
  if @shows_from_afar(figure) { Sight { figure, ring: ring_over(figure.top) } } else { none }
}

fn Sightlines.shows_from_afar(self, figure: Figure) -> Bool {
  0.0 <= figure.top.x <= @camera.width
    and figure.top.y <= @camera.height
    and figure.foot.y >= 0.0
    and @compartment.is_window_at(figure.top.mix(figure.foot, 0.5))
    and not @is_behind_ground(figure)
    and not @is_behind(:train, figure.top, figure.distance)
    and not (@is_behind(:portal, figure.upper(), figure.distance)
      and @spots_showing(figure).is_empty())
}

// A close building needn't fit in the window. Its ring is over whatever shows nearest to its top.
fn Sightlines.close_ring(self, figure: Figure) -> Pixel? {
  spots = @spots_showing(figure)
  if @is_behind_ground(figure) and extent(spots) < close_size(@camera) { return none }
  aim = @aim(figure)
  nearest = try spots.min_by(spot => round(100.0 * (spot - aim).length()))
  top_shows = encloses(@camera.bounds(), figure.top)
    and @compartment.is_window_at(figure.top)
    and not @hides(figure.top, figure.distance)
  ring = ring_over(if top_shows { figure.top } else { nearest })
  moved_inside(
    moved_inside(ring, @compartment.between_curtains(), ring_radius),
    @camera.bounds(),
    ring_radius,
  )
}

// The spot in the picture that's nearest to a landmark's top.
fn Sightlines.aim(self, figure: Figure) -> Pixel { moved_inside(figure.top, @camera.bounds(), 0.0) }

// A building clears the ground once its upper third does. A peak's own shoulders don't hide it.
fn Sightlines.is_behind_ground(self, figure: Figure) -> Bool {
  own_ground = if figure.landmark.kind == :peak { 500.0 } else { 0.0 }
  0.0 <= figure.top.x <= @camera.width
    and @skyline.hides(figure.upper(), figure.distance - own_ground)
}

fn Sightlines.is_behind(self, role: Role, spot: Pixel, distance: F64) -> Bool {
  @obstacles.any(
    layer => layer.role == role and layer.distance() < distance and layer.shape.blocks(spot)
  )
}

fn Sightlines.hides(self, spot: Pixel, distance: F64) -> Bool {
  @skyline.hides(spot, distance)
    or @is_behind(:train, spot, distance)
    or @is_behind(:portal, spot, distance)
}

// Spots along the edges of a building's faces that are in the window, and that nothing hides.
fn Sightlines.spots_showing(self, figure: Figure) -> List<Pixel> {
  (glass, aim) = (@compartment.glass(), @aim(figure))
  var spots = List<Pixel>()
  for layer in @layers {
    if not (layer.role is :landmark(plot) and plot == figure.landmark.plot) { continue }
    (:facet(outline, _) | :polygon(outline, _)) = layer.shape else continue
    part = clipped(clipped(outline, @camera.bounds()), glass)
    for i, from in part {
      to = part[(i + 1) % part.size]
      for spot in [from, from.mix(to, 0.5), nearest_on(from, to, aim)] {
        if not @hides(spot, layer.distance()) { spots.push(spot) }
      }
    }
  }

  spots
}

// How far some spots are spread, across or up and down, whichever is more.
fn extent(spots: [Pixel]) -> F64 {
  var low = pixel(F64.infinity(), F64.infinity()), high = low * -1.0
  for spot in spots {
    low = pixel(min(low.x, spot.x), min(low.y, spot.y))
    high = pixel(max(high.x, spot.x), max(high.y, spot.y))
  }

  max(high.x - low.x, high.y - low.y)
}
