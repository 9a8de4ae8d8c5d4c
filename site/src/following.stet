// The rules for keeping an eye on a landmark. They only ever choose a gaze, and the picture then
// decides what's in view, just as if she had turned her head herself.
import json { Json }
import ./bearing { Bearing }
import ./diary/diary { Diary }
import ./gaze { Gaze, Side, steepest_tilt, widest_turn }
import ./journey { Journey }
import ./land/country { Country }
import ./land/landmarks { Landmark, landmark_in }
import ./land/plots { Plot }
import ./numbers { length }
import ./scene/camera { pixel }
import ./scene/monuments { stature }

// A landmark has to be more than this many degrees over the line before she changes sides.
const leeway = 10.0

// She looks up or down only for a landmark that's on a steeper slope than this, before any zoom.
const easy_slope = 0.15

// Within the leeway, her `side` depends on the way that she came, so it has to be remembered.
pub data Following { plot: Plot, side: Side }
Following is Json

pub fn landmark_to_follow(plot: Plot, diary: Diary, country: Country) -> Landmark? {
  claim if result is some(landmark) { diary.entries.any(entry => entry.plot == landmark.plot) }
  claim if diary.has(plot) { result == landmark_in(country, plot) }

  if diary.has(plot) { landmark_in(country, plot) } else { none }
}

pub type Ending = arrived | left_behind

// Why following ends by itself, if it does. It's only an arrival if the train `has_stopped` just
// now, so she follows a church out of the station if she chose it from its own platform.
pub fn ending(landmark: Landmark, journey: Journey, has_stopped: Bool) -> Ending? {
  if has_stopped and journey.stop().church.plot == landmark.plot { return :arrived }
  if Bearing(journey.vantage(), landmark).is_left_behind { :left_behind } else { none }
}

pub fn side_to_take(side: Side, bearing: Bearing) -> Side {
  claim (result != side) == match side {
    :left => -170.0 < bearing.angle < -10.0
    :right => 10.0 < bearing.angle < 170.0
  }

  // She never crosses the carriage to a side other than the one that the diary gives.
  claim result == side or result == bearing.side()

  if leeway < bearing.angle.abs() < 180.0 - leeway { bearing.side() } else { side }
}

// The gaze from this side that has the landmark midway across the window, or as near as she can
// lean. In a tunnel she sits back.
pub fn gaze_at(landmark: Landmark, journey: Journey, side: Side, zoom: F64) -> Gaze {
  claim result.side == side and identical(result.zoom, zoom)
  claim not (result.turn.abs() > widest_turn or result.tilt.abs() > steepest_tilt)
  claim if journey.is_underground() { result.turn == 0.0 and result.tilt == 0.0 }

  var gaze = Gaze { side, zoom }
  if journey.is_underground() { return gaze }
  (from, foot) = (journey.vantage(), landmark.foot(journey.route.country))

  // Turning moves her eyes a little, which matters for a near landmark, so she looks again.
  for _ in 0..4 {
    seen = gaze.outdoors(pixel(1.0, 1.0), from.place, from.way).relative(foot)
    slope = (seen.z + stature(landmark.kind) / 2.0) / length(seen.x, seen.y)
    tilt = slope - slope.clamp(-easy_slope / zoom, easy_slope / zoom)
    gaze.look(seen.x.atan2(seen.y), tilt - gaze.tilt)
  }

  gaze
}
