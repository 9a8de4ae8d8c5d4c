// The passenger's head, whose `gaze` moves smoothly toward the one that's `wanted`. Three files say
// where that is: passenger.stet for her own moves, follower.stet while she's following a landmark,
// and ride.stet, which seats her when she boards.
import ../gaze { Gaze, Side }

pub var wanted = Gaze {}
pub var gaze = Gaze {}

// While she's following a landmark, this is how she was sitting before. She sits like that again on
// another line, so that following on one line can't change what goes in another's diary.
var own: Gaze? = none
pub live own_side = (@own else @wanted).side

pub fn look(right: F64, up: F64) { @wanted.look(right, up) }

pub fn magnify(factor: F64) { @wanted.magnify(factor) }

pub fn sit_back() { @wanted = Gaze { side: @wanted.side } }

pub fn take_seat(side: Side) {
  @wanted = Gaze { side }
  @gaze = @wanted
}

pub fn change_sides() { take_seat(@wanted.side.other()) }

// Begins a smooth turn. If it takes her across the carriage, it starts from straight out.
pub fn turn_to(aim: Gaze) { take_aim(aim, across: Gaze { side: aim.side }) }

// Goes along with an aim that has moved, with no lag. Any turn that's under way carries on.
pub fn keep_to(aim: Gaze) {
  if aim.side == @wanted.side { @gaze.look(aim.turn - @wanted.turn, aim.tilt - @wanted.tilt) }
  take_aim(aim, across: aim)
}

// If she has to change sides, her gaze jumps to the one `across`. Her zoom is left as she set it.
fn take_aim(aim: Gaze, across: Gaze) {
  @own = @own else @wanted
  if aim.side != @wanted.side { @gaze = Gaze { ..across, zoom: @gaze.zoom } }
  @wanted = Gaze { ..aim, zoom: @wanted.zoom }
}

pub fn hold_still() {
  @own = none
  @wanted = Gaze { ..@gaze, zoom: @wanted.zoom }
}

pub fn sit_as_before() {
  before = @own.take() else return
  @wanted = Gaze { ..before, zoom: @wanted.zoom }
  @gaze = @wanted
}

pub fn move(seconds: F64) { @gaze = @gaze.toward(@wanted, 1.0 - (-14.0 * seconds).exp()) }
