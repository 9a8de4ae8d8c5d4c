// A picture is a list of plain shapes, so that it can be made and tested without a canvas.
import ./camera { Pixel }
import ./color { Ink }
import ./outlines { encloses, winds_round }

pub type Shape =
  | polygon(outline: List<Pixel>, ink: Ink)
  // A counterclockwise polygon, which is painted a hair too large so that no seam shows beside it.
  | facet(outline: List<Pixel>, ink: Ink)
  // Everything but what's inside the outline.
  | surround(outline: List<Pixel>, ink: Ink)
  | oval(center: Pixel, radius: Pixel, ink: Ink)
  // An oval that fades to nothing at its edge.
  | glow(center: Pixel, radius: Pixel, ink: Ink)
  | stroke(path: List<Pixel>, width: F64, ink: Ink)
  // A band across the picture, whose inks are evenly spaced from one height to another.
  | wash(from: F64, to: F64, inks: List<Ink>)
  // `across` and `down` are each as long as the letters are high. `room` is in that unit too.
  | lettering(text: Text, center: Pixel, across: Pixel, down: Pixel, room: F64, ink: Ink)

// Whether this is a flat face, of any outline, that's painted over a pixel. A tap asks this once,
// and may land on a bent patch of ground, a curtain or the wall round the window.
pub fn Shape.covers(self, spot: Pixel) -> Bool {
  match self {
    :polygon(outline, _) | :facet(outline, _) => winds_round(outline, spot)
    :surround(outline, _) => not winds_round(outline, spot)
    else => false
  }
}

// The same, but only for the outer faces of a portal or of the train. Those are convex facets, and
// all else that's painted on them is within them, so a quicker sum will do. Rings ask this of many
// spots in every frame.
pub fn Shape.blocks(self, spot: Pixel) -> Bool {
  self is :facet(outline, _) and encloses(outline, spot)
}
