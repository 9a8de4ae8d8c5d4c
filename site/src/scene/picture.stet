// All that the passenger sees at one moment. scenery.stet puts it together.
import ./camera { Camera, Pixel }
import ./figures { Figure }
import ./shapes { Shape }
import ./sights { Sight }
import ./sketch { Layer, Role, sort_far_to_near }

pub data Part { shape: Shape, role: Role }

// The `parts` are in the order that they're painted. The `figures` are the landmarks that a tap can
// note, and the `sights` are those of them that are in view, and have rings.
pub data Picture {
  camera: Camera,
  parts: List<Part> = [],
  figures: List<Figure> = [],
  sights: List<Sight> = [],
}

pub fn Picture.add(edit self, take shapes: List<Shape>, role: Role) {
  for shape in take shapes { @parts.push(Part { shape, role }) }
}

pub fn Picture.add_layers(edit self, take layers: List<Layer>) {
  sort_far_to_near(edit layers)
  for layer in take layers {
    @parts.push(Part { role: layer.role, shape: take layer.shape })
  }
}

// What's in front at a pixel, if she looks through the scenery.
pub fn Picture.role_at(self, spot: Pixel) -> Role {
  @parts.last_where(part => part.role != :scenery and part.shape.covers(spot))?.role else :scenery
}
