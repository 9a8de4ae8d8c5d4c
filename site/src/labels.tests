import ./scene/camera { pixel }

const window = Area { left: 0.0, top: 48.0, right: 400.0, bottom: 300.0 }
const name_size = pixel(100.0, 20.0)

// The top left corner of each ring's name. The rings are given nearest first.
fn corners(room: Area, rings: List<Pixel>) -> List<Pixel?> {
  var layout = Layout(room, [], rings)
  rings.map(ring => layout.place(ring, name_size).map(name => pixel(name.left, name.top)))
}

test "a name with room goes over its ring, and slides along to stay in the window" {
  expect corners(window, [pixel(200.0, 150.0), pixel(390.0, 150.0)])
    == [some(pixel(150.0, 117.0)), some(pixel(300.0, 117.0))]
}

test "the names of two rings that touch go on their outer sides" {
  expect corners(window, [pixel(207.0, 151.0), pixel(200.0, 150.0)])
    == [some(pixel(220.0, 141.0)), some(pixel(87.0, 140.0))]
}

test "where there's room for one name, the nearer landmark has it" {
  narrow = Area { left: 0.0, top: 48.0, right: 120.0, bottom: 100.0 }
  expect corners(narrow, [pixel(40.0, 56.0), pixel(80.0, 56.0)]) == [some(pixel(0.0, 69.0)), none]
  expect corners(narrow, [pixel(80.0, 56.0), pixel(40.0, 56.0)]) == [some(pixel(20.0, 69.0)), none]
}

test "of two rings that lie one on the other, it's the nearer that has the only place" {
  narrow = Area { left: 0.0, top: 110.0, right: 120.0, bottom: 160.0 }
  expect corners(narrow, [pixel(60.0, 150.0), pixel(58.0, 149.0)])
    == [some(pixel(10.0, 117.0)), none]
}

test "however two rings lie in the open, even one on the other, both have names" (x: i8, y: i8) {
  open = Area { left: -400.0, top: -400.0, right: 400.0, bottom: 400.0 }
  rings: List<Pixel> = [pixel(0.0, 0.0), pixel(F64(x) / 2.0, F64(y) / 4.0)]
  expect corners(open, rings).all(corner => corner is not none)
}

test "a name that's placed is right next to its ring" (rings: List<(u8, u8)>) {
  spots = rings.map(((x, y)) => pixel(1.5 * F64(x), 56.0 + F64(y)))
  var layout = Layout(window, [], spots)
  for ring in spots {
    name = layout.place(ring, name_size) else continue
    expect name.gap_to(ring) == 13.0
  }
}
