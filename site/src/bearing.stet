// Where a landmark is from the train. The diary's words and the passenger's head both go by this.
import ./gaze { Side }
import ./land/landmarks { Landmark }
import ./numbers { Point, length }
import ./railway/route { Route }
import ./scene/figures { farthest_drawn }

// Where the train is, and its level direction of travel.
pub data Vantage { place: Point, way: Point }

pub fn vantage_at(route: Route, chain: F64) -> Vantage {
  Vantage { place: route.place_at(chain), way: route.direction_at(chain) }
}

// `angle` is in degrees to the left of the train's heading, from -180 to 180. `distance` is in
// meters.
pub data Bearing { angle: F64, distance: F64, is_left_behind: Bool = false }

pub fn Bearing.new(from: Vantage, landmark: Landmark) -> Bearing {
  (east, north) = (F64(landmark.x) - from.place.x, F64(landmark.y) - from.place.y)
  (ahead, left) = (east * from.way.x + north * from.way.y, north * from.way.x - east * from.way.y)
  distance = length(east, north)
  Bearing {
    angle: left.atan2(ahead).to_degrees(),
    distance,
    is_left_behind: east < 0.0 and distance > farthest_drawn(landmark.kind),
  }
}

pub fn Bearing.side(self) -> Side {
  if @angle < 0.0 { :right } else { :left }
}
