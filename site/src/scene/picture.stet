// Puts together all that the passenger sees at one moment.
import ../gaze { Gaze }
import ../journey { Journey }
import ./camera { Camera, Pixel }
import ./daylight { Daylight }
import ./houses { Settlements }
import ./landscape { draw_landscape }
import ./shapes { Shape }
import ./sights { Sight, draw_landmark }
import ./sketch { Sketch, far_to_near }
import ./sky
import ./terrain { Terrain }
import ./water

// The shapes are in the order that they're painted.
pub data Picture { camera: Camera, shapes: List<Shape>, sights: List<Sight> }

// What's kept from one picture to the next, since it's slow to work out.
pub type Scenery { terrain: Terrain, settlements: Settlements }

pub fn Scenery.new() -> Scenery { Scenery { terrain: Terrain(), settlements: Settlements() } }

pub fn Scenery.compose(edit self, journey: Journey, gaze: Gaze, screen: Pixel) -> Picture {
  camera = gaze.outdoors(screen, journey.place(), journey.route.direction_at(journey.train.chain))
  daylight = Daylight(journey.hours)
  @terrain.center_on(journey.route, camera.eye)
  var sketch = Sketch { camera, daylight }
  landscape = draw_landscape(edit sketch, @terrain, journey.hours)
  landmarks = journey.atlas.landmarks()
  @settlements.center_on(journey.route, landmarks, camera.eye)
  @settlements.draw(edit sketch, @terrain, landscape.skyline)
  sights = landmarks.filter_map(landmark => {
    draw_landmark(edit sketch, landmark, @terrain, landscape.skyline, journey.hours)
  })

  var shapes = sky.sky(camera, daylight, journey.hours)
  shapes.append(water.mirror(camera, daylight, far_to_near(take sketch.reflections)))
  shapes.append(far_to_near(take sketch.layers))
  Picture { camera, shapes, sights }
}
