// Keeps the passenger's head on the landmark that she's following.
import ../bearing { Bearing }
import ../following { Following, ending, gaze_at, landmark_to_follow, side_to_take }
import ../gaze { Side }
import ../land/landmarks { Landmark }
import ./head
import ./message_slips { tell }
import ./notebook
import ./ride { Leg }

live chosen = ride.journey.following?.plot
live land = ride.journey.route.country

pub live followed = if @chosen is some(plot) {
  landmark_to_follow(plot, notebook.current, @land)
} else {
  none
}

// How closely she was looking before she sat back for a tunnel. Choosing a landmark forgets it.
var zoom_outside = 1.0

pub fn follow(landmark: Landmark) {
  if @chosen == landmark.plot { return }
  side = Bearing(ride.vantage, landmark).side()
  ride.set_following(Following { plot: landmark.plot, side })
  @zoom_outside = 1.0
  turn_to(landmark, side)
}

pub fn stop() {
  if @chosen is none { return }
  ride.set_following(none)
  head.hold_still()
}

// The entry may have been crossed out here or in another tab. Putting it back starts nothing.
task stop_without_entry {
  run while @chosen is not none and @followed is none

  stop()
}

pub fn toggle() {
  if @followed is not none { return stop() }
  if notebook.nearest_in_view(is_noted: true) is some(nearest) {
    follow(nearest.landmark)
  } else {
    tell("There’s nothing noted in sight.", :reply)
  }
}

// Moves her head to make up for the way that the train has just come, or else ends following.
pub fn keep_up(leg: Leg) {
  landmark = @followed else return
  end = ending(landmark, ride.journey, leg.has_stopped) else return keep_to(landmark, leg)
  stop()
  head.sit_back()
  if end == :left_behind { tell("{landmark.name} is left behind.", :parting) }
}

fn keep_to(landmark: Landmark, leg: Leg) {
  side_before = ride.journey.following?.side else return
  side = side_to_take(side_before, Bearing(ride.vantage, landmark))
  if side != side_before { ride.set_following(Following { plot: landmark.plot, side }) }
  if leg.has_passed_portal {
    turn_to(landmark, side)
  } else {
    head.keep_to(gaze_at(landmark, ride.journey, side, head.gaze.zoom))
  }
}

fn turn_to(landmark: Landmark, side: Side) {
  if ride.journey.is_underground() { sit_back_for_tunnel() } else { bring_zoom_back() }
  head.turn_to(gaze_at(landmark, ride.journey, side, head.gaze.zoom))
}

fn sit_back_for_tunnel() {
  @zoom_outside = head.wanted.zoom
  head.sit_back()
}

// Sitting back for the tunnel reset her zoom to 1, so multiplying gives her the one that she had.
// If she has zoomed in the tunnel too, she gets both.
fn bring_zoom_back() { head.magnify(replace(edit @zoom_outside, 1.0)) }
