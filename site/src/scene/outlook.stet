// Works out which of the landmarks that are drawn count as in view.
import ./camera { Camera, Pixel }
import ./sights { Sight }
import ./sketch { Layer }
import ./skyline { Skyline }

// The `layers` have the landmarks' own faces, and those of the portals and the train.
pub data Outlook { camera: Camera, skyline: read Skyline, layers: [Layer] }

pub fn Outlook.has_in_view(self, sight: Sight) -> Bool {
  (top, foot) = (sight.top, sight.foot)
  is_in_picture = 0.0 <= top.x <= @camera.width and top.y <= @camera.height and foot.y >= 0.0

  // A building counts once its upper third shows. A peak's own shoulders don't hide it.
  upper = top.mix(foot, 0.33)
  own_ground = if sight.landmark.kind == :peak { 500.0 } else { 0.0 }
  if not is_in_picture or @skyline.hides(upper, sight.distance - own_ground) { return false }
  if @train_hides(top) { return false }
  not @portal_hides(upper, sight.distance) or @shows_any_part(sight)
}

// When she leans out, the train hides what's on the other side of the line.
fn Outlook.train_hides(self, spot: Pixel) -> Bool {
  @layers.any(layer => layer.role == :train and layer.blocks(spot))
}

fn Outlook.portal_hides(self, spot: Pixel, distance: F64) -> Bool {
  @layers.any(layer => layer.role == :portal and layer.distance() < distance and layer.blocks(spot))
}

fn Outlook.hides(self, spot: Pixel, distance: F64) -> Bool {
  @skyline.hides(spot, distance) or @train_hides(spot) or @portal_hides(spot, distance)
}

fn Outlook.shows_any_part(self, sight: Sight) -> Bool {
  @layers.any(layer => {
    layer.role == :landmark(sight.landmark.plot)
      and layer.shape is :facet(outline, _) | :polygon(outline, _)
      and outline.any(corner => not @hides(corner, layer.distance()))
  })
}
