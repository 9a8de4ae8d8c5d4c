// Keeps the passenger's head on the landmark that she's following.
import ../bearing { Bearing }
import ../following { Following, ending, gaze_at, landmark_to_follow, side_to_take }
import ../gaze { Side }
import ../land/landmarks { Landmark }
import ../numbers { round }
import ./head
import ./message_slips { tell }
import ./notebook
import ./ride

live chosen = ride.journey.following?.plot
live land = ride.journey.route.country

pub live followed = if @chosen is some(plot) {
  landmark_to_follow(plot, notebook.current, @land)
} else {
  none
}

// How closely she was looking before she sat back for a tunnel.
var zoom_outside = 1.0

pub fn follow(landmark: Landmark) {
  if @chosen == landmark.plot { return }
  side = Bearing(ride.vantage, landmark).side()
  ride.set_following(Following { plot: landmark.plot, side })
  @zoom_outside = 1.0
  turn_to(landmark, side)
}

pub fn stop() {
  if @chosen is none { return }
  ride.set_following(none)
  head.hold_still()
}

// Any move of her own gives her head back to her.
pub fn look(right: F64, up: F64) {
  stop()
  head.look(right, up)
}

pub fn sit_back() {
  stop()
  head.sit_back()
}

pub fn change_sides() {
  stop()
  head.change_sides()
}

// The entry may have been crossed out here or in another tab. Putting it back starts nothing.
task stop_without_entry {
  run while @chosen is not none and @followed is none

  stop()
}

pub fn toggle() {
  if @followed is not none { return stop() }
  noted = notebook.in_view.filter(sight => notebook.current.has(sight.plot()))
  if noted.min_by(sight => round(sight.figure.distance)) is some(nearest) {
    follow(nearest.figure.landmark)
  } else {
    tell("There’s nothing noted in sight.", :reply)
  }
}

// Moves the train on, and her head with it.
pub fn pass_time(seconds: F64) {
  was_underground = ride.journey.is_underground()
  was_at_station = ride.journey.train.is_at_station()
  ride.pass_time(seconds)
  if @followed is some(landmark) {
    match ending(landmark, ride.journey, was_at_station) {
      none => keep_up(landmark, was_underground)
      some(:arrived) => sit_back()
      some(:left_behind) => {
        sit_back()
        tell("{landmark.name} is left behind.", :parting)
      }
    }
  }

  head.move(seconds)
}

fn keep_up(landmark: Landmark, was_underground: Bool) {
  side_before = ride.journey.following?.side else return
  side = side_to_take(side_before, Bearing(ride.vantage, landmark))
  if side != side_before { ride.set_following(Following { plot: landmark.plot, side }) }
  if ride.journey.is_underground() == was_underground {
    head.keep_to(gaze_at(landmark, ride.journey, side, head.gaze.zoom))
  } else {
    turn_to(landmark, side)
  }
}

fn turn_to(landmark: Landmark, side: Side) {
  if ride.journey.is_underground() {
    @zoom_outside = head.wanted.zoom
    head.sit_back()
  } else {
    head.magnify(replace(edit @zoom_outside, 1.0))
  }

  head.turn_to(gaze_at(landmark, ride.journey, side, head.gaze.zoom))
}
