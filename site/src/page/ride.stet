// The state of the ride, and all that changes it.
import storage
import ../bearing { vantage_at }
import ../following { Following }
import ../journey { Journey }
import ../land/country { LineNumber }
import ../land/plots { Plot }
import ../places { Places }
import ../salvage { read_places }
import ../scene/camera { Pixel }
import ../scene/picture { Picture }
import ../scene/scenery { Scenery }
import ./head
import ./preferences

// The train and the sun speed up together.
pub table Pace | times: Int | label: Str {
  steady       | 1          | "Let the day pass"
  brisk        | 4          | "Speed up the day"
  flying       | 16         | "Make the day fly"
}

live places = storage.slot("places", Places {}, from_text: read_places)

pub var journey = @places.value.board(@places.value.line)
pub var pace = Pace.steady
pub var is_paused = Window.matches_media("(prefers-reduced-motion: reduce)")
pub live vantage = @journey.vantage()

// This is as the train last passed a peg, so it changes far less often.
pub live rough_vantage = vantage_at(@journey.route, F64(@journey.chain()))
var scenery = Scenery()
var watched: List<Plot> = []

pub fn set_pace(chosen: Pace) {
  @pace = chosen
  @is_paused = false
}

pub fn toggle_pause() { @is_paused = not @is_paused }

pub fn change_to(line: LineNumber) {
  save_place()
  @journey = @places.value.board(line)
  @scenery = Scenery()
  head.sit_as_before()
  save_place()
}

pub fn set_following(following: Following?) { @journey.following = following }

pub fn stop_following_in_saved_place(plot: Plot) {
  line = @journey.number
  @places.change(it => it.stop_following(line, plot))
}

// What befell the train between one frame and the next.
pub data Leg { has_stopped: Bool, has_passed_portal: Bool }

pub fn pass_time(seconds: F64) -> Leg {
  (was_at_station, was_underground) = (@journey.train.is_at_station(), @journey.is_underground())
  if not @is_paused { @journey.advance(seconds * F64(@pace.times)) }
  Leg {
    has_stopped: @journey.train.is_at_station() and not was_at_station,
    has_passed_portal: @journey.is_underground() != was_underground,
  }
}

pub fn compose_picture(screen: Pixel) -> Picture {
  @scenery.compose(@journey, head.gaze, screen, preferences.units)
}

// Returns those of the landmarks in view that have reappeared.
pub fn keep_watch(take in_view: List<Plot>) -> List<Plot> {
  @watched = in_view
  @journey.keep_watch(@watched)
}

pub fn adjust_detail(took: Duration) { @scenery.adjust_detail(took) }

fn save_place() {
  (line, side, bookmark) = (@journey.number, head.own_side, @journey.bookmark())
  @places.change(it => it.keep(line, side, bookmark))
}

task take_usual_seat { head.take_seat(@places.value.side) }

task check_bookmark {
  restart on @journey.number

  // Checking takes a survey, which is spared if she has just boarded at the bookmark.
  line = @journey.number
  if @places.value.bookmarks.get(line) != @journey.bookmark() {
    @places.change(it => it.discard_if_damaged(line))
  }
}

// Her place is saved every few chains, and when she pauses, changes sides or changes what she
// follows. It's also saved when a landmark comes or goes, so that a reload can't forget a glimpse,
// or go back to before one.
live progress = (@journey.chain() / 4, @is_paused, head.own_side, @journey.following, @watched)

task keep_place {
  restart on @progress

  save_place()
}
