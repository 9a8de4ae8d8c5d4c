// A picture is a list of plain shapes, so that it can be made and tested without a canvas.
import ./camera { Pixel }
import ./color { Ink }

pub type Shape =
  | polygon(outline: List<Pixel>, ink: Ink)
  // A counterclockwise polygon, which is painted a hair too large so that no seam shows beside it.
  | facet(outline: List<Pixel>, ink: Ink)
  // Everything but what's inside the outline.
  | surround(outline: List<Pixel>, ink: Ink)
  | oval(center: Pixel, radius: Pixel, ink: Ink)
  // An oval that fades to nothing at its edge.
  | glow(center: Pixel, radius: Pixel, ink: Ink)
  | stroke(path: List<Pixel>, width: F64, ink: Ink)
  // A band across the picture, whose inks are evenly spaced from one height to another.
  | wash(from: F64, to: F64, inks: List<Ink>)
  // `across` and `down` are each as long as the letters are high. `room` is in that unit too.
  | lettering(text: Text, center: Pixel, across: Pixel, down: Pixel, room: F64, ink: Ink)

// Whether this is a flat face, of any outline, that's painted over a pixel.
pub fn Shape.covers(self, spot: Pixel) -> Bool {
  match self {
    :polygon(outline, _) | :facet(outline, _) => winds_round(outline, spot)
    :surround(outline, _) => not winds_round(outline, spot)
    else => false
  }
}

fn winds_round(outline: [Pixel], spot: Pixel) -> Bool {
  var turns = 0
  for i, from in outline {
    to = outline[(i + 1) % outline.size]
    side = (to - from).cross(spot - from)
    if from.y <= spot.y < to.y and side > 0.0 { turns += 1 }
    if to.y <= spot.y < from.y and side < 0.0 { turns -= 1 }
  }

  turns != 0
}
