import ../land/landmarks { ground_plan }
import ../numbers { point }
import ./inspection { sketch_from }

test "each building is painted within the ground plan that the line keeps clear of" {
  kind = each(Kind.all.filter(it => it != :peak))
  (west, east, aside) = ground_plan(kind)

  // From far off to the south or the west, a pixel is a meter wide.
  (eye, left, right) =
    each((point(0.0, -1e5, 9.0), west, east), (point(-1e5, 0.0, 9.0), aside, aside))
  var sketch = sketch_from(eye, point(0.0, 0.0, 0.0))
  sketch.camera.focal = 1e5
  frame = Frame { origin: point(0.0, 0.0, 0.0), along: point(1.0, 0.0, 0.0) }
  draw_monument(edit sketch, kind, frame, 0.0)
  for layer in sketch.layers {
    if layer.shape is :facet(outline, _) | :polygon(outline, _) {
      for corner in outline {
        expect -left <= corner.x - sketch.camera.width / 2.0 <= right
      }
    }
  }
}
