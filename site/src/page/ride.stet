// The state of the ride, and all that changes it.
import storage
import ../gaze { Gaze }
import ../journey { Journey }
import ../places { Places }
import ../scene/camera { Pixel }
import ../scene/picture { Picture, Scenery }

live places = storage.slot("places", Places {})

pub var journey = @places.value.board(@places.value.line)
pub var gaze = Gaze { side: @places.value.side }
var scenery = Scenery()

// Lets some time pass, and returns what the passenger then sees.
pub fn next_picture(seconds: F64, screen: Pixel) -> Picture {
  @journey.advance(seconds)
  @scenery.compose(@journey, @gaze, screen)
}

fn save_place() {
  (line, side, bookmark) = (@journey.number, @gaze.side, @journey.bookmark())
  @places.change(it => it.keep(line, side, bookmark))
}

// A tab that's standing still doesn't save, so it can't undo the progress of one that's moving.
task keep_place {
  loop {
    hours = @journey.hours
    await sleep(2s)
    if @journey.hours != hours { save_place() }
  }
}
