// Puts together all that the passenger sees at one moment.
import ../gaze { Gaze }
import ../journey { Journey }
import ./camera { Camera, Pixel }
import ./daylight { Daylight }
import ./houses { Settlements }
import ./landscape { draw_landscape }
import ./shapes { Shape }
import ./sights { Sight, draw_landmark }
import ./sketch { Sketch, far_to_near }
import ./sky
import ./terrain { Terrain }
import ./track { draw_line }
import ./tunnels
import ./water

// The shapes are in the order that they're painted.
pub data Picture { camera: Camera, shapes: List<Shape>, sights: List<Sight> }

// What's kept from one picture to the next, since it's slow to work out.
pub type Scenery { terrain: Terrain, settlements: Settlements }

pub fn Scenery.new() -> Scenery { Scenery { terrain: Terrain(), settlements: Settlements() } }

pub fn Scenery.compose(edit self, journey: Journey, gaze: Gaze, screen: Pixel) -> Picture {
  chain = journey.train.chain
  camera = gaze.outdoors(screen, journey.place(), journey.route.direction_at(chain))
  @terrain.center_on(journey.route, camera.eye)
  is_underground = journey.route.work_at(chain) == :tunnel
  sees_daylight =
    not is_underground or tunnels.mouth_in_sight(journey.route, chain, camera) is not none
  var picture = if sees_daylight {
    @open_country(journey, camera)
  } else {
    Picture { camera, shapes: [], sights: [] }
  }

  if is_underground {
    picture.shapes.append(tunnels.inside(journey.route, chain, camera))
    picture.sights.clear()
  }

  picture
}

fn Scenery.open_country(edit self, journey: Journey, camera: Camera) -> Picture {
  daylight = Daylight(journey.hours)
  var sketch = Sketch { camera, daylight }
  landscape = draw_landscape(edit sketch, @terrain, journey.hours)
  landmarks = journey.atlas.landmarks()
  @settlements.center_on(journey.route, landmarks, camera.eye)
  @settlements.draw(edit sketch, @terrain, landscape.skyline)
  sights = landmarks.filter_map(landmark => {
    draw_landmark(edit sketch, landmark, @terrain, landscape.skyline, journey.hours)
  })

  draw_line(edit sketch, journey.route)

  var shapes = sky.sky(camera, daylight, journey.hours)
  shapes.append(water.mirror(camera, daylight, far_to_near(take sketch.reflections)))
  shapes.append(far_to_near(take sketch.layers))
  Picture { camera, shapes, sights }
}
