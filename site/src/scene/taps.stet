// Which landmark a tap is meant for. The first of these that applies wins:
// 1. The landmark whose ring or name it's on, or whose marker was pressed by a key.
// 2. The building that shows at the spot, even if that's too little of it to have a ring.
// 3. The landmark whose marker it's on, in the unseen margin round the ring.
// 4. The nearest landmark in view that it only just misses.
import ../numbers { round }
import ../rings { ring_radius }
import ./camera { Pixel }
import ./figures { Figure }
import ./picture { Picture }
import ./sights { Sight }

// A landmark that's more pixels high than this is no easier to tap from beside it.
const small_height = 100.0

// What the browser gave a tap to.
pub type Tap =
  | by_key(Sight)
  | on_name(Sight)
  | on_marker(sight: Sight, spot: Pixel)
  | on_canvas(spot: Pixel)

pub fn Tap.meant_for(self, picture: Picture) -> Figure? {
  match self {
    :by_key(sight) | :on_name(sight) => sight.figure
    :on_marker(sight, spot) if (spot - sight.ring).length() <= ring_radius => sight.figure
    :on_marker(sight, spot) => building_at(picture, spot, otherwise: sight.figure)
    :on_canvas(spot) => building_at(picture, spot, otherwise: near_miss(picture.sights, spot))
  }
}

fn building_at(picture: Picture, spot: Pixel, otherwise: Figure?) -> Figure? {
  :landmark(plot) = picture.role_at(spot) else return otherwise
  picture.figures.first_where(it => it.landmark.plot == plot)
}

fn near_miss(in_view: [Sight], spot: Pixel) -> Figure? {
  near = in_view.filter(sight => miss(sight.figure, spot) <= reach(sight.figure))
  near.min_by(sight => round(miss(sight.figure, spot)))?.figure
}

// How many pixels a spot is from a little below a landmark's middle, and how many it may be.
fn miss(figure: Figure, spot: Pixel) -> F64 { (figure.top.mix(figure.foot, 0.6) - spot).length() }

fn reach(figure: Figure) -> F64 { 26.0 + 0.7 * min(figure.foot.y - figure.top.y, small_height) }
