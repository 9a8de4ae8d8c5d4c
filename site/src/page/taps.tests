// What a tap or a click in the window does.
import test_tabs { BoundingBox, css, wait }
import ../gaze { Side }
import ../helpers { at_chain }
import ../journey { Journey }
import ../scene/camera { pixel }
import ./tabs {
  approaching, carriage, castle, click_at, diary_of, drag_mouse, follow_on_phone, is_inside,
  is_sitting_back, noted_names, open_at, open_paused, press_and_wait, ring_middle, ring_of,
  tap_church, titles,
}

with test_tabs

const st_bride = "St Bride’s, Rushcombe"

test "at Rushcombe, a click notes what's under it, and a hidden village only by its ring" {
  set_time_limit(3m)
  (x, y, name) = each(
    (717.0, 385.0, st_bride),
    (752.0, 385.0, st_bride),
    (660.0, 380.0, st_bride),
    // This is on the church's roof, just clear of the village's ring.
    (710.0, 345.0, st_bride),
    (723.0, 331.0, "St Chad’s, Nettleshaw"),
    (899.0, 326.0, "Thistleholme Castle"),
    (640.0, 600.0, ""),
  )
  tab = open_at(at_chain(22, 1298.0), :left, is_paused: true)
  click_at(tab, pixel(x, y))
  expect noted_names(tab).join("; ") == name
}

test "at Ashstead, a click on the church's far end notes it" {
  set_time_limit(120s)
  tab = open_at(at_chain(22, 973.0), :left, is_paused: true)
  click_at(tab, pixel(965.0, 350.0))
  expect noted_names(tab) == ["St Giles’s, Ashstead"]
}

test "where no building shows, a click that's just off a ring still notes its landmark" {
  set_time_limit(120s)
  tab = open_at(at_chain(22, 1298.0), :left, is_paused: true)
  click_at(tab, pixel(911.0, 278.0))
  expect noted_names(tab) == ["Thistleholme Castle"]
}

test "a click on a castle's tip notes it, though too little shows over the hill for a ring" {
  set_time_limit(120s)
  tab = open_at(at_chain(22, 469.0), :left, is_paused: true)
  expect tab.count(css(".marker[aria-label^='Castle']")) == 0
  click_at(tab, pixel(455.0, 345.0))
  expect noted_names(tab) == []
  click_at(tab, pixel(455.0, 322.0))
  expect noted_names(tab) == [castle]
  expect diary_of(tab) == ["Mile 5.8 Noted 1.2 miles off to the left"]
  wait(1s)
  expect tab.count(ring_of(castle)) == 0
}

test "a click just below a peak's summit notes it, but one that's far below doesn't" {
  set_time_limit(120s)
  tab = open_at(Journey(1), :left, is_paused: true)
  click_at(tab, pixel(982.0, 290.0))
  expect noted_names(tab) == []
  click_at(tab, pixel(982.0, 230.0))
  expect noted_names(tab) == ["Duncroft Crag"]
}

test "a right click on a ring notes nothing, and leaves her sitting back" {
  set_time_limit(120s)
  tab = open_paused()
  tab.right_click(ring_of("Castle, 1.1 miles away"))
  wait(1s)
  expect noted_names(tab) == [] and is_sitting_back(tab)

  // Nor has it taken hold of her head.
  tab.point_at(carriage, 400.0, 500.0)
  wait(1s)
  expect is_sitting_back(tab)
}

test "a building right beside the line has a ring in the window, and a click or N notes it" {
  set_time_limit(3m)
  (number, chain, side, x, y, name) = each(
    (4, 432.7, Side.left, 500.0, 450.0, "St Bride’s, Sorrelbourne"),
    (32, 1804.3, Side.right, 820.0, 200.0, "Alderbury Mill"),
  )
  tab = open_at(at_chain(number, chain), side, is_paused: true)
  if each(true, false) { click_at(tab, pixel(x, y)) } else { tab.press("n") }
  expect tab.count(ring_of(name)) == 1

  // This is clear of the frame and the curtains.
  glass = BoundingBox { x: 96.0, y: 36.0, width: 1088.0, height: 650.0 }
  expect is_inside(tab.bounding_box(ring_of(name)), glass) and noted_names(tab) == [name]
}

test "a tap on the building itself notes it, but a tap on the sky or a drag doesn't" {
  (tab, journey, _) = approaching()
  x = ring_middle(tab.bounding_box(css(".marker[aria-label*='yards']"))).x
  click_at(tab, pixel(640.0, 60.0))
  drag_mouse(tab, pixel(x, 330.0), pixel(x, 350.0))
  expect tab.count(css(".marker.noted")) == 0
  click_at(tab, pixel(x, 350.0))
  expect tab.texts(css(".marker.noted")) == [journey.stop().church.name]
}

test "a tap on a town church's ring doesn't note the village whose ring is beside it" {
  tab = open_at(at_chain(22, 417.05), :right, is_paused: true)
  click_at(tab, ring_middle(tab.bounding_box(css(".marker[aria-label^='Town church']"))))
  tab.click("Diary")
  expect tab.texts(css(".caption")) == ["Town church · Day 1, morning"]
}

test "in a crowd of rings and names, a tap anywhere in a ring notes that ring's landmark" {
  set_time_limit(120s)

  // At each of these chains, one landmark is passing another.
  chain = each(413.15, 417.05, 443.15, 447.05)
  x = each(-5.0, 5.0)
  tab = open_at(at_chain(22, chain), :right, is_paused: true)
  markers = tab.bounding_boxes(css(".marker"))
  expect markers.any(one => markers.count(other => other.overlaps(one)) > 1)
  for i, marker in markers {
    click_at(tab, ring_middle(marker) + pixel(x, 0.0))
    expect tab.bounding_boxes(css(".marker.noted")) == markers[..i + 1]
  }
}

test "a second tap opens the diary, and adds nothing to it" {
  (tab, journey, _) = approaching()
  tap_church(tab)
  tab.click(css(".marker.noted"))
  expect tab.texts(titles) == [journey.stop().church.name] and tab.texts(css(".count")) == ["1"]
}

test "a tap or a click still works a ring, a name and each button that lies over the view" {
  set_time_limit(3m)
  is_by_finger = each(true, false)
  tab = follow_on_phone()
  for (target, shows) in [
    ("Dismiss", ".notice .toast"), ("Sit back", ".plate"), (css(".marker.noted span"), ".diary"),
    (css(".marker.noted"), ".diary"),
  ] {
    before = tab.is_visible(css(shows))
    if is_by_finger { tab.tap(target) } else { tab.click(target) }
    wait(1s)
    expect tab.is_visible(css(shows)) != before
    if shows == ".diary" { press_and_wait(tab, "d") }
  }
}

test "the keyboard notes a ring's landmark, even just after a drag from it" {
  set_time_limit(120s)
  tab = open_paused()
  drag_mouse(tab, pixel(669.0, 282.0), pixel(469.0, 282.0))
  wait(1s)
  tab.press_in(css(".marker[aria-label='Castle, 1.1 miles away']"), each("enter", "space"))
  expect noted_names(tab) == [castle]
}
