// Puts together all that the passenger sees at one moment.
import ../gaze { Gaze }
import ../journey { Journey }
import ../railway/distance_posts { DistancePost, posts_between }
import ../units { Units }
import ./camera { Camera, Pixel }
import ./compartment { Compartment }
import ./daylight { Daylight }
import ./detail { adjusted, full_detail }
import ./figures { Figure, draw_landmark }
import ./houses { Settlements }
import ./landscape { draw_landscape }
import ./picture { Picture }
import ./posts { draw_distance_post, draw_telegraph }
import ./rolling_stock { draw_coaches, draw_train }
import ./sights { Sightlines }
import ./sketch { Sketch, far_to_near }
import ./sky
import ./skyline { Skyline }
import ./stations { draw_station, draw_underground_station }
import ./terrain { Terrain }
import ./track { draw_line }
import ./tunnels
import ./water

// What's kept from one picture to the next, since it's slow to work out.
pub type Scenery { terrain: Terrain, settlements: Settlements, detail: F64 = full_detail }

pub fn Scenery.new() -> Scenery { Scenery { terrain: Terrain(), settlements: Settlements() } }

pub fn Scenery.adjust_detail(edit self, took: Duration) { @detail = adjusted(@detail, took) }

pub fn Scenery.compose(
  edit self,
  journey: Journey,
  gaze: Gaze,
  screen: Pixel,
  units: Units,
) -> Picture {
  // No picture has a post twice, or one in other units than hers.
  claim before draw_distance_post(_, _, next) {
    next.units == units and every draw_distance_post(_, _, drawn) returned _ { drawn != next }
  }

  // Nothing can be noted, or reappear, while she's underground. This asks the route itself, so that
  // it doesn't rest on the `is_underground` that the code uses.
  claim if journey.route.work_at(journey.train.chain) == :tunnel {
    result.sights.is_empty() and result.figures.is_empty()
  }

  camera = gaze.outdoors(screen, journey.place(), journey.route.direction_at(journey.train.chain))
  @terrain.center_on(journey.route, camera.eye, detail: @detail)
  darkness = if journey.is_underground() { 1.0 } else { Daylight(journey.hours).darkness }
  compartment = Compartment(gaze, screen, darkness)
  var picture = if journey.is_underground() {
    @view_from_tunnel(journey, camera, units)
  } else {
    @view_in_the_open(journey, camera, compartment, units)
  }

  picture.add(compartment.shapes(), :compartment)
  picture
}

fn Scenery.view_in_the_open(
  edit self,
  journey: Journey,
  camera: Camera,
  compartment: Compartment,
  units: Units,
) -> Picture {
  Outdoors { sketch, skyline, figures } = @draw_outdoors(journey, camera, units)
  sightlines = Sightlines(camera, compartment, skyline, sketch.layers)
  sights = figures.filter_map(figure => sightlines.sight_of(figure))
  var picture = Picture { camera, figures, sights }
  add_under_sky(edit picture, sketch, journey.hours)
  picture
}

// The country may show through the tunnel's mouth, but its landmarks are then only painted.
fn Scenery.view_from_tunnel(edit self, journey: Journey, camera: Camera, units: Units) -> Picture {
  chain = journey.train.chain
  var picture = Picture { camera }
  if tunnels.mouth_in_sight(journey.route, chain, camera) is not none {
    add_under_sky(edit picture, @draw_outdoors(journey, camera, units).sketch, journey.hours)
  }

  picture.add(tunnels.inside(journey.route, chain, camera), :tunnel)
  var sketch = Sketch(camera, Daylight(0.0))
  draw_distance_posts(edit sketch, journey, units, are_underground: true)
  for stop in journey.route.stops { draw_underground_station(edit sketch, journey.route, stop) }
  sketch.draw_as(:train, it => draw_coaches(edit it, journey.route, chain, are_underground: true))
  picture.add_layers(take sketch.layers)
  picture
}

// A sketch of all that's in the open, with how high its ground reaches and the landmarks in it.
data Outdoors { sketch: Sketch, skyline: Skyline, figures: List<Figure> }

// The ground comes first, so that the houses which it hides needn't be drawn. The order of the rest
// only decides which of two shapes is in front when they're equally far away.
fn Scenery.draw_outdoors(edit self, journey: Journey, camera: Camera, units: Units) -> Outdoors {
  var sketch = Sketch(camera, Daylight(journey.hours), detail: @detail)
  landscape = draw_landscape(edit sketch, @terrain, journey.hours)
  landmarks = journey.atlas.landmarks()
  @settlements.center_on(journey.route, landmarks, camera.eye)
  @settlements.draw(edit sketch, @terrain, landscape.skyline)
  figures = landmarks.filter_map(it => draw_landmark(edit sketch, it, @terrain, journey.hours))
  draw_line(edit sketch, journey.route)
  sketch.draw_as(:train, it => draw_train(edit it, journey.route, journey.train.chain))
  draw_telegraph(edit sketch, journey.route, journey.chain())
  draw_distance_posts(edit sketch, journey, units, are_underground: false)
  for stop in journey.route.stops { draw_station(edit sketch, journey.route, stop) }
  Outdoors { sketch, skyline: take landscape.skyline, figures }
}

// Adds the sky, then the water that mirrors the sketch, and then the sketch itself.
fn add_under_sky(edit picture: Picture, take sketch: Sketch, hours: F64) {
  (camera, daylight) = (sketch.camera, sketch.daylight)
  picture.add(sky.sky(camera, daylight, hours), :scenery)
  picture.add(water.mirror(camera, daylight, far_to_near(take sketch.reflections)), :scenery)
  picture.add_layers(take sketch.layers)
}

// Draws the posts that are in a tunnel with the passenger, or else all the others.
fn draw_distance_posts(edit sketch: Sketch, journey: Journey, units: Units, are_underground: Bool) {
  claim before draw_distance_post(_, _, next) {
    shares_tunnel(journey, next) == are_underground
      and next.units == units
      and every draw_distance_post(_, _, drawn) returned _ { drawn.number < next.number }
  }

  claim every draw_distance_post(_, _, drawn) returned _ {
    shares_tunnel(journey, drawn) == are_underground
  }

  reach = if are_underground { 3 } else { 15 }
  for post in posts_between(max(0, journey.chain() - reach), journey.chain() + reach, units) {
    if shares_tunnel(journey, post) == are_underground {
      draw_distance_post(edit sketch, journey.route, post)
    }
  }
}

fn shares_tunnel(journey: Journey, post: DistancePost) -> Bool {
  journey.is_underground() and journey.route.work_at(post.chain()) == :tunnel
}
