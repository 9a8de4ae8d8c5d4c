// Puts together all that the passenger sees at one moment.
import ../gaze { Gaze }
import ../journey { Journey }
import ./camera { Camera, Pixel }
import ./daylight { Daylight }
import ./shapes { Shape }
import ./sky

// The shapes are in the order that they're painted.
pub data Picture { camera: Camera, shapes: List<Shape> }

pub fn compose(journey: Journey, gaze: Gaze, screen: Pixel) -> Picture {
  camera = gaze.outdoors(screen, journey.place(), journey.route.direction_at(journey.train.chain))
  daylight = Daylight(journey.hours)
  var shapes = sky.sky(camera, daylight, journey.hours)
  shapes.push(sky.gradient(camera, daylight, 1.0))
  Picture { camera, shapes }
}
