// Which landmark a tap is meant for. The first of these that applies wins:
// 1. The landmark whose ring or name it's on, or whose marker was pressed by a key.
// 2. The building that shows at the spot, even if that's too little of it to have a ring.
// 3. The landmark whose marker it's on, in the unseen margin round the ring.
// 4. The nearest landmark in view that it only just misses.
import ../numbers { round }
import ../rings { ring_radius }
import ./camera { Pixel }
import ./picture { Picture }
import ./sights { Sight }

// A landmark that's more pixels high than this is no easier to tap from beside it.
const small_height = 100.0

// What the browser gave a tap to.
pub type Tap =
  | by_key(Sight)
  | on_name(Sight)
  | on_marker(sight: Sight, spot: Pixel)
  | on_canvas(spot: Pixel)

pub fn Tap.meant_for(self, picture: Picture) -> Sight? {
  match self {
    :by_key(sight) | :on_name(sight) => sight
    :on_marker(sight, spot) if (spot - sight.ring).length() <= ring_radius => sight
    :on_marker(sight, spot) => building_at(picture, spot, otherwise: sight)
    :on_canvas(spot) => building_at(picture, spot, otherwise: near_miss(picture.sights, spot))
  }
}

fn building_at(picture: Picture, spot: Pixel, otherwise: Sight?) -> Sight? {
  :landmark(plot) = picture.role_at(spot) else return otherwise
  picture.drawn.first_where(it => it.landmark.plot == plot)
}

fn near_miss(in_view: [Sight], spot: Pixel) -> Sight? {
  near =
    in_view.filter(it => miss(it, spot) <= 26.0 + 0.7 * min(it.foot.y - it.top.y, small_height))
  near.min_by(sight => round(miss(sight, spot)))
}

fn miss(sight: Sight, spot: Pixel) -> F64 { (sight.top.mix(sight.foot, 0.6) - spot).length() }
