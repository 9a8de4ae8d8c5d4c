// Puts together all that the passenger sees at one moment.
import ../gaze { Gaze }
import ../journey { Journey }
import ../railway/mileposts { Milepost, mileposts_between }
import ../units { Units }
import ./camera { Camera, Pixel }
import ./compartment { Compartment }
import ./daylight { Daylight }
import ./detail { adjusted, full_detail }
import ./houses { Settlements }
import ./landscape { draw_landscape }
import ./outlook { Outlook, Sight }
import ./shapes { Shape }
import ./posts { draw_milepost, draw_telegraph }
import ./rolling_stock { draw_coaches, draw_train }
import ./figures { Figure, draw_landmark }
import ./sketch { Layer, Role, Sketch, far_to_near, sort_far_to_near }
import ./sky
import ./stations { draw_station, draw_underground_station }
import ./terrain { Terrain }
import ./track { draw_line }
import ./tunnels
import ./water

// The shapes are in the order that they're painted, and each has its role. The `figures` are the
// landmarks that are drawn, and the `sights` are those of them that are in view, and have rings.
pub type Picture {
  pub readonly camera: Camera,
  pub readonly shapes: List<Shape> = [],
  roles: List<Role> = [],
  pub readonly figures: List<Figure> = [],
  pub readonly sights: List<Sight> = [],
}

fn Picture.add(edit self, take shapes: List<Shape>, role: Role) {
  @roles.grow_by(shapes.size, role)
  @shapes.append(shapes)
}

fn Picture.add_layers(edit self, take layers: List<Layer>) {
  sort_far_to_near(edit layers)
  for layer in take layers {
    @roles.push(layer.role)
    @shapes.push(take layer.shape)
  }
}

// What's in front at a pixel, if she looks through the scenery.
pub fn Picture.role_at(self, spot: Pixel) -> Role {
  for i, role in reverse @roles {
    if role != :scenery and @shapes[i].covers(spot) { return role }
  }

  :scenery
}

// What's kept from one picture to the next, since it's slow to work out.
pub type Scenery { terrain: Terrain, settlements: Settlements, detail: F64 = full_detail }

pub fn Scenery.new() -> Scenery { Scenery { terrain: Terrain(), settlements: Settlements() } }

pub fn Scenery.adjust_detail(edit self, took: Duration) { @detail = adjusted(@detail, took) }

pub fn Scenery.compose(
  edit self,
  journey: Journey,
  gaze: Gaze,
  screen: Pixel,
  units: Units,
) -> Picture {
  // No picture has a milepost twice, or one in other units than hers.
  claim before draw_milepost(_, _, next) {
    next.units == units and every draw_milepost(_, _, drawn) returned _ { drawn != next }
  }

  // Nothing can be noted, or reappear, while she's underground.
  claim if journey.route.work_at(journey.train.chain) == :tunnel {
    result.sights.is_empty() and result.figures.is_empty()
  }

  chain = journey.train.chain
  camera = gaze.outdoors(screen, journey.place(), journey.route.direction_at(chain))
  @terrain.center_on(journey.route, camera.eye, detail: @detail)
  is_underground = journey.route.work_at(chain) == :tunnel
  darkness = if is_underground { 1.0 } else { Daylight(journey.hours).darkness }
  compartment = Compartment(gaze, screen, darkness)
  sees_daylight =
    not is_underground or tunnels.mouth_in_sight(journey.route, chain, camera) is not none
  var picture = if sees_daylight {
    @open_country(journey, camera, compartment, units)
  } else {
    Picture { camera }
  }

  if is_underground {
    picture.add(tunnels.inside(journey.route, chain, camera), :tunnel)
    var sketch = Sketch(camera, Daylight(0.0))
    draw_mileposts(edit sketch, journey, units, are_underground: true)
    for stop in journey.route.stops { draw_underground_station(edit sketch, journey.route, stop) }
    sketch.draw_as(:train, it => draw_coaches(edit it, journey.route, chain, are_underground: true))
    picture.add_layers(take sketch.layers)
    picture.figures.clear()
    picture.sights.clear()
  }

  picture.add(compartment.shapes(), :compartment)
  picture
}

fn Scenery.open_country(
  edit self,
  journey: Journey,
  camera: Camera,
  compartment: Compartment,
  units: Units,
) -> Picture {
  daylight = Daylight(journey.hours)
  var sketch = Sketch(camera, daylight, detail: @detail)
  landscape = draw_landscape(edit sketch, @terrain, journey.hours)
  landmarks = journey.atlas.landmarks()
  @settlements.center_on(journey.route, landmarks, camera.eye)
  @settlements.draw(edit sketch, @terrain, landscape.skyline)
  before_landmarks = sketch.layers.size
  figures = landmarks.filter_map(it => draw_landmark(edit sketch, it, @terrain, journey.hours))
  draw_line(edit sketch, journey.route)
  sketch.draw_as(:train, it => draw_train(edit it, journey.route, journey.train.chain))
  outlook = Outlook(camera, compartment, landscape.skyline, sketch.layers[before_landmarks..])
  sights = figures.filter_map(figure => outlook.in_view(figure))

  draw_telegraph(edit sketch, journey.route, journey.chain())
  draw_mileposts(edit sketch, journey, units, are_underground: false)
  for stop in journey.route.stops { draw_station(edit sketch, journey.route, stop) }

  var picture = Picture { camera, figures, sights }
  picture.add(sky.sky(camera, daylight, journey.hours), :scenery)
  picture.add(water.mirror(camera, daylight, far_to_near(take sketch.reflections)), :scenery)
  picture.add_layers(take sketch.layers)
  picture
}

// Draws the posts that are in a tunnel with the passenger, or else all the others.
fn draw_mileposts(edit sketch: Sketch, journey: Journey, units: Units, are_underground: Bool) {
  claim before draw_milepost(_, _, next) {
    shares_tunnel(journey, next) == are_underground
      and next.units == units
      and every draw_milepost(_, _, drawn) returned _ { drawn.number < next.number }
  }

  claim every draw_milepost(_, _, drawn) returned _ {
    shares_tunnel(journey, drawn) == are_underground
  }

  reach = if are_underground { 3 } else { 15 }
  for post in mileposts_between(max(0, journey.chain() - reach), journey.chain() + reach, units) {
    if shares_tunnel(journey, post) == are_underground {
      draw_milepost(edit sketch, journey.route, post)
    }
  }
}

fn shares_tunnel(journey: Journey, post: Milepost) -> Bool {
  journey.route.work_at(journey.train.chain) == :tunnel
    and journey.route.work_at(post.chain()) == :tunnel
}
