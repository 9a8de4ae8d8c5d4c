// How high the ground reaches up the picture, along upright lines a few pixels apart. The ground is
// added from near to far, so this tells what's hidden behind it.
import ../numbers { floor, round }
import ./camera { Pixel }

const spacing = 8.0

// Ground at this distance reaches up to this height in the picture, where less is higher.
data Crest { distance: F64, y: F64 }

pub type Skyline { tops: List<F64>, crests: List<List<Crest>> }

pub fn Skyline.new(width: F64, height: F64) -> Skyline {
  columns = floor(width / spacing) + 2
  Skyline {
    tops: List.filled(columns, height),
    crests: List.filled_by(columns, _ => List<Crest>()),
  }
}

pub fn Skyline.raise(edit self, outline: [Pixel], distance: F64) {
  for i, from in outline {
    to = outline[if i + 1 == outline.size { 0 } else { i + 1 }]

    // Ground that faces the camera runs counterclockwise, so its upper edges run to the left.
    if to.x >= from.x { continue }
    for column in max(0, -floor(-to.x / spacing))..min(@tops.size, floor(from.x / spacing) + 1) {
      y = to.y + (from.y - to.y) * (F64(column) * spacing - to.x) / (from.x - to.x)
      if y >= @tops[column] { continue }
      @tops[column] = y
      @crests[column].push(Crest { distance, y })
    }
  }
}

// Whether the ground so far covers everything below `top`, all the way from `left` to `right`.
pub fn Skyline.covers(self, left: F64, right: F64, top: F64) -> Bool {
  for column in max(0, floor(left / spacing))..min(@tops.size, floor(right / spacing) + 2) {
    if @tops[column] > top { return false }
  }

  true
}

// Whether ground that's nearer than `distance` is in front of this pixel.
pub fn Skyline.hides(self, spot: Pixel, distance: F64) -> Bool {
  crests = @crests.get(round(spot.x / spacing)) else return true
  crests.any(crest => crest.distance < distance and crest.y < spot.y)
}

test "a hill hides what's behind it, and not what's above it, beside it or in front" {
  var skyline = Skyline(400.0, 300.0)
  hill = [(100.0, 300.0), (300.0, 300.0), (200.0, 100.0)].map(((x, y)) => Pixel { x, y })
  skyline.raise(hill, 500.0)
  expect skyline.hides(Pixel { x: 200.0, y: 110.0 }, 900.0)
  expect not skyline.hides(Pixel { x: 200.0, y: 90.0 }, 900.0)
  expect not skyline.hides(Pixel { x: 120.0, y: 110.0 }, 900.0)
  expect not skyline.hides(Pixel { x: 200.0, y: 110.0 }, 400.0)
  expect skyline.covers(180.0, 220.0, 200.0) and not skyline.covers(120.0, 220.0, 200.0)
}
