// The passenger's head, which moves smoothly toward where she has asked to look.
import ../gaze { Gaze, Side }

pub var wanted = Gaze {}
pub var gaze = Gaze {}

pub fn look(right: F64, up: F64) { @wanted.look(right, up) }

pub fn magnify(factor: F64) { @wanted.magnify(factor) }

pub fn sit_back() { @wanted = Gaze { side: @wanted.side } }

pub fn take_seat(side: Side) {
  @wanted = Gaze { side }
  @gaze = @wanted
}

pub fn change_sides() { take_seat(@wanted.side.other()) }

pub fn move(seconds: F64) { @gaze = @gaze.toward(@wanted, 1.0 - (-14.0 * seconds).exp()) }
