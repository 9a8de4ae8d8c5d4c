// The sizes of a landmark's ring and of its marker, which is the unseen button that holds the ring.
// They're in pixels, and page/pane.stet hands them on to the style sheets.
import ./scene/camera { Pixel, pixel }

pub const ring_radius = 8.0

// The middle of a ring is this far above the spot that it marks, such as a spire's tip.
pub const ring_lift = 20.0

// A marker reaches this far from the middle of its ring. Below, it reaches almost to the spot.
pub const marker_above = 20.0
pub const marker_beside = 16.0

// The title and the notices have this much of the top of the window, so no marker or name may.
pub const top_margin = 36.0

// The middle of the ring that marks a spot. It's lower if its marker would be in the top margin.
pub fn ring_over(spot: Pixel) -> Pixel {
  pixel(spot.x, max(spot.y - ring_lift, top_margin + marker_above))
}

expect ring_over(pixel(300.0, 200.0)) == pixel(300.0, 180.0)
expect [76.0, 75.0, -900.0].all(y => ring_over(pixel(300.0, y)) == pixel(300.0, 56.0))
