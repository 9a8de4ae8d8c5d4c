// Ways to look at a picture without a canvas.
import ../journey { Journey }
import ../land/landmarks { Landmark }
import ../numbers { Point, floor, map_distance, point }
import ../railway/route { Route }
import ./camera { Camera, Pixel, pixel }
import ./color { Ink }
import ./daylight { Daylight }
import ./monuments { draw_monument }
import ./picture { Picture }
import ./portals { draw_portal }
import ./shapes { Shape }
import ./sketch { Sketch }
import ./solids { Frame }
import ./span { Span }
import ./terrain { Terrain }

pub const screen = pixel(1200.0, 700.0)

// An empty sketch at noon, from any spot and toward any other.
pub fn sketch_from(eye: Point, toward: Point) -> Sketch {
  forward = point(toward.x - eye.x, toward.y - eye.y, 0.0).normalize_or_zero()
  camera = Camera { eye, forward, focal: 900.0, width: 1200.0, height: 700.0, horizon: 350.0 }
  Sketch(camera, Daylight(12.0))
}

// A picture of nothing but what's in a sketch.
pub fn picture_of(take sketch: Sketch) -> Picture {
  var picture = Picture { camera: sketch.camera }
  picture.add_layers(take sketch.layers)
  picture
}

// Stone, iron and wood are all `warm`. `blank` is where nothing has been painted.
pub type Tint = blank | black | green | warm | other

// The color that ends up in front of a place, once all the flat faces have been painted in order.
pub fn tint_at(picture: Picture, place: Point) -> Tint {
  ink = ink_at(picture, place) else return :blank
  (red, green, blue) = (ink >> 24, (ink >> 16) & 0xff, (ink >> 8) & 0xff)
  if red + green + blue < 70 { return :black }
  if green > max(red, blue) { :green } else if red > max(green, blue) { :warm } else { :other }
}

pub fn ink_at(picture: Picture, place: Point) -> Ink? {
  spot = picture.camera.project(place) else panic("that place is behind the camera")
  (:polygon(_, ink) | :facet(_, ink) | :surround(_, ink)) =
    try face_at(picture, spot) else return none
  ink
}

// The flat face that's painted last over a pixel.
pub fn face_at(picture: Picture, spot: Pixel) -> Shape? {
  picture.parts.last_where(part => match part.shape {
    :polygon(outline, _) | :facet(outline, _) => is_inside(outline, spot)
    :surround(outline, _) => not is_inside(outline, spot)
    else => false
  })?.shape
}

// What's written on the signs that are in the picture.
pub fn words_in(picture: Picture) -> List<Text> {
  picture.parts.filter_map(part => match part.shape {
    :lettering(text, center, across, _, _, _) if 0.0 < center.x < screen.x and across.x > 5.0 =>
      some(text)
    else => none
  })
}

// A landmark's faces, as they are when it's drawn by itself.
pub data Portrait { landmark: Landmark, faces: List<List<Pixel>> }

pub fn portraits(journey: Journey, terrain: Terrain, camera: Camera) -> List<Portrait> {
  journey.atlas.landmarks().filter_map(landmark => {
    (x, y) = (F64(landmark.x), F64(landmark.y))
    origin = point(x, y, max(0.0, try terrain.height_at(x, y)))
    scale = 1.0 + map_distance(origin, camera.eye) / 2200.0
    var sketch = Sketch(camera, Daylight(journey.hours))
    frame = Frame { origin, along: point(1.0, 0.0, 0.0), scale }
    draw_monument(edit sketch, landmark.kind, frame, journey.hours)
    faces = sketch.layers.map(layer => outline_of(layer.shape)).filter(it => not it.is_empty())
    Portrait { landmark, faces }
  })
}

// Whether one of its faces ends up in front at a pixel.
pub fn Portrait.shows_at(self, picture: Picture, spot: Pixel) -> Bool {
  is_on_screen = 0.0 <= spot.x <= picture.camera.width and 0.0 <= spot.y <= picture.camera.height
  is_on_screen and face_at(picture, spot) is some(face) and @faces.has(outline_of(face))
}

// Whether it would be at a pixel if nothing were in front of it.
pub fn Portrait.is_at(self, spot: Pixel) -> Bool { @faces.any(face => is_inside(face, spot)) }

// The portals that are nearer than some meters, as they are when drawn by themselves.
pub fn portals_alone(route: Route, camera: Camera, within: F64) -> Picture {
  var sketch = Sketch(camera, Daylight(12.0))
  for peg in route.line.pegs[1..route.line.pegs.size - 1] {
    distance = map_distance(route.place_at(F64(peg.chain)), camera.eye)
    if peg.work() != :tunnel or distance > within { continue }
    for way in [-1.0, 1.0] {
      if route.work_at(F64(peg.chain) + way) == :tunnel { continue }
      draw_portal(edit sketch, Span(route, peg.chain), way)
    }
  }

  picture_of(sketch)
}

fn outline_of(shape: Shape) -> List<Pixel> {
  if shape is :polygon(outline, _) | :facet(outline, _) { outline } else { [] }
}

pub fn middle_of(face: [Pixel]) -> Pixel {
  pixel(face.sum(corner => corner.x), face.sum(corner => corner.y)) * (1.0 / F64(face.size))
}

// Pixels all over the picture, some way apart.
pub fn grid(camera: Camera, step: Int) -> List<Pixel> {
  var spots = List<Pixel>()
  for x in step / 2..floor(camera.width) by step {
    for y in step / 2..floor(camera.height) by step { spots.push(pixel(F64(x), F64(y))) }
  }

  spots
}

fn is_inside(outline: [Pixel], spot: Pixel) -> Bool {
  var crossings = 0
  for i, from in outline {
    to = outline[(i + 1) % outline.size]
    if (from.y > spot.y) == (to.y > spot.y) { continue }
    if spot.x < from.mix(to, (spot.y - from.y) / (to.y - from.y)).x { crossings += 1 }
  }

  crossings % 2 == 1
}
