// The state of the ride, and all that changes it.
import ../gaze { Gaze }
import ../journey { Journey }
import ../scene/camera { Pixel }
import ../scene/picture { Picture, Scenery }

pub var journey = Journey(1)
pub var gaze = Gaze {}
var scenery = Scenery()

// Lets some time pass, and returns what the passenger then sees.
pub fn next_picture(seconds: F64, screen: Pixel) -> Picture {
  @journey.advance(seconds)
  @scenery.compose(@journey, @gaze, screen)
}
