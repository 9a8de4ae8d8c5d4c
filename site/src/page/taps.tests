// Which landmark a tap on the view notes.
import test_tabs { BoundingBox }
import ../gaze { Side }
import ../helpers { at_chain }
import ../scene/camera { pixel }
import ./tabs { click_at, is_inside, noted_names, open_at, ring_of }

with test_tabs

const st_bride = "St Bride’s, Rushcombe"

test "at Rushcombe, a click notes what's under it, and a hidden village only by its ring" {
  set_time_limit(3m)
  (x, y, name) = each(
    (717.0, 385.0, st_bride),
    (752.0, 385.0, st_bride),
    (660.0, 380.0, st_bride),
    // This is on the church's roof, just clear of the village's ring.
    (710.0, 345.0, st_bride),
    (723.0, 331.0, "St Chad’s, Nettleshaw"),
    (899.0, 326.0, "Thistleholme Castle"),
    (640.0, 600.0, ""),
  )
  tab = open_at(at_chain(22, 1298.0), :left, is_paused: true)
  click_at(tab, pixel(x, y))
  expect noted_names(tab).join("; ") == name
}

test "at Ashstead, a click on the church's far end notes it" {
  set_time_limit(120s)
  tab = open_at(at_chain(22, 973.0), :left, is_paused: true)
  click_at(tab, pixel(965.0, 350.0))
  expect noted_names(tab) == ["St Giles’s, Ashstead"]
}

test "where no building shows, a click that's just off a ring still notes its landmark" {
  set_time_limit(120s)
  tab = open_at(at_chain(22, 1298.0), :left, is_paused: true)
  click_at(tab, pixel(911.0, 278.0))
  expect noted_names(tab) == ["Thistleholme Castle"]
}

test "a building right beside the line has a ring in the window, and a click or N notes it" {
  set_time_limit(3m)
  (number, chain, side, x, y, name) = each(
    (4, 432.7, Side.left, 500.0, 450.0, "St Bride’s, Sorrelbourne"),
    (32, 1804.3, Side.right, 820.0, 200.0, "Alderbury Mill"),
  )
  tab = open_at(at_chain(number, chain), side, is_paused: true)
  if each(true, false) { click_at(tab, pixel(x, y)) } else { tab.press("n") }
  expect tab.count(ring_of(name)) == 1

  // This is clear of the frame and the curtains.
  glass = BoundingBox { x: 96.0, y: 36.0, width: 1088.0, height: 650.0 }
  expect is_inside(tab.bounding_box(ring_of(name)), glass) and noted_names(tab) == [name]
}
