// The passenger's head, which moves smoothly toward where she has asked to look.
import ../gaze { Gaze, Side }

pub var wanted = Gaze {}
pub var gaze = Gaze {}

pub fn look(right: F64, up: F64) { @wanted.look(right, up) }

pub fn magnify(factor: F64) { @wanted.magnify(factor) }

pub fn sit_back() { @wanted = Gaze { side: @wanted.side } }

pub fn take_seat(side: Side) {
  @wanted = Gaze { side }
  @gaze = @wanted
}

pub fn change_sides() { take_seat(@wanted.side.other()) }

// Begins a smooth turn. Her zoom is left as she set it.
pub fn turn_to(aim: Gaze) {
  if aim.side != @wanted.side { @gaze = Gaze { side: aim.side, zoom: @gaze.zoom } }
  @wanted = Gaze { ..aim, zoom: @wanted.zoom }
}

// Goes along with an aim that has moved, with no lag. Any turn that's under way carries on.
pub fn keep_to(aim: Gaze) {
  if aim.side == @wanted.side {
    @gaze.look(aim.turn - @wanted.turn, aim.tilt - @wanted.tilt)
  } else {
    @gaze = Gaze { ..aim, zoom: @gaze.zoom }
  }

  @wanted = Gaze { ..aim, zoom: @wanted.zoom }
}

pub fn hold_still() { @wanted = Gaze { ..@gaze, zoom: @wanted.zoom } }

pub fn move(seconds: F64) { @gaze = @gaze.toward(@wanted, 1.0 - (-14.0 * seconds).exp()) }
