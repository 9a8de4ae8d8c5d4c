import json
import test_tabs { BrowserTab, becomes_true, css, open_blank_tab, wait }
import ../helpers { at_chain, ridden_until }
import ../journey { Journey }
import ../places { Places }
import ../scene/camera { pixel }
import ./tabs {
  canvas, drag_mouse, open_at, open_running, open_saved, pinch, ring_middle, start, type_key,
  view_of,
}

with test_tabs

test "at 50 miles an hour, a milepost comes every 72 seconds, and four times as soon at 4×" {
  set_time_limit(120s)
  tab = open_at(at_chain(1, 396.0), :right)
  expect tab.texts(css(".milepost strong")) == ["4"]
  wait(4s)
  expect tab.texts(css(".milepost strong")) == ["5"]
  tab.click("4×")
  wait(17s)
  expect tab.texts(css(".milepost strong")) == ["5"]
  wait(2s)
  expect tab.texts(css(".milepost strong")) == ["6"]
}

test "the train counts down to its stop, stands there, and goes on to the next" {
  journey = ridden_until(Journey(1), it => it.stop().chain - it.chain() == 65)
  (name, next) = (journey.stop().name, journey.route.stop(journey.train.town + 1).name)
  tab = open_at(journey, :right)
  expect tab.is_visible("{name} in 0.8 miles")
  tab.click("16×")
  expect becomes_true(6s, () => tab.is_visible("Standing at {name}"))
  wait(2s)
  expect tab.has_text(css(".next-stop"), "{next} in ")
}

test "a pause holds the view still, and pressing it again goes on at the same speed" {
  tab = open_running()
  tab.click("4×")
  tab.click("Pause")
  still = view_of(tab)
  expect view_of(tab) == still and tab.attribute("4×", "aria-pressed") == "false"
  tab.press("p")
  expect view_of(tab) != still and tab.attribute("4×", "aria-pressed") == "true"
}

test "the other side has another view, and changing back restores the first" {
  tab = open_at(Journey(1), :right)
  tab.click("Pause")
  first = view_of(tab)
  tab.click("Change sides")
  expect view_of(tab) != first and tab.has_text(css(".time"), "left window")
  tab.press("s")
  expect view_of(tab) == first and tab.has_text(css(".time"), "right window")
}

test "dragging, the arrow keys and the wheel each move her head, until she sits back" {
  set_time_limit(120s)
  tab = open_running()
  tab.click("Pause")
  first = view_of(tab)
  match each(0..3) {
    0 => drag_mouse(tab, pixel(600.0, 560.0), pixel(300.0, 560.0))
    1 => tab.press("left")
    else => tab.scroll_by(canvas, 0.0, -200.0)
  }

  expect view_of(tab) != first
  tab.click("Sit back")
  expect view_of(tab) == first and not tab.is_visible("Sit back")
}

test "spreading two fingers or pressing + looks closer, and - looks wider again" {
  set_time_limit(120s)
  tab = open_at(Journey(22), :left, is_paused: true)
  first = castle_x(tab) - 640.0
  zoom = if each(true, false) {
    pinch(
      tab,
      [pixel(600.0, 600.0), pixel(700.0, 600.0)],
      [pixel(550.0, 600.0), pixel(750.0, 600.0)],
    )
    2.0
  } else {
    type_key(tab, "+")
    1.4
  }

  expect (castle_x(tab) - 640.0 - zoom * first).abs() < 1.0
  for _ in 0..2 { tab.press("-") }
  expect (castle_x(tab) - 640.0 - first).abs() < 1.0 and first > 20.0
}

test "a drag that's interrupted lets go of her head" {
  tab = open_running()
  tab.click("Pause")
  tab.finger_down(canvas, 600.0, 560.0)
  tab.finger_move(canvas, 500.0, 560.0)
  tab.cancel_touch()
  turned = view_of(tab)
  tab.point_at(canvas, 200.0, 560.0)
  expect view_of(tab) == turned and tab.is_visible("Sit back")
}

test "the train waits while its tab is hidden" {
  tab = open_running()
  before = tab.texts(css(".milepost, .time"))
  tab.hide()
  wait(10m)
  tab.show()
  wait(1s)
  expect tab.texts(css(".milepost, .time")) == before
}

test "a reload keeps her place and her side" {
  set_time_limit(120s)
  tab = open_running()
  boarded = tab.texts(css(".progress"))
  tab.click("16×")
  wait(8s)
  tab.click("Pause")
  wait(3s)
  tab.click("Change sides")
  left_at = tab.texts(css(".progress"))
  tab.reload()
  expect tab.texts(css(".progress")) == left_at and left_at != boarded
}

test "her place is kept as she rides, though she never pauses" {
  tab = open_running()
  tab.click("16×")
  wait(6s)
  tab.reload()
  expect tab.texts(css(".milepost strong")) == ["6"]
}

test "a glance at a tab that was left behind doesn't undo the miles ridden in another" {
  set_time_limit(120s)
  forgotten = open_running()
  forgotten.hide()
  ridden = open_running()
  ridden.click("16×")
  wait(6s)
  expect ridden.texts(css(".milepost strong")) == ["6"]
  ridden.close()
  forgotten.show()
  wait(5s)
  forgotten.close()
  expect open_running().texts(css(".milepost strong")) == ["6"]
}

test "a damaged bookmark that's far down the line doesn't stop her place being kept" {
  set_time_limit(120s)
  var places = Places {}
  places.keep(22, :left, Journey(22).bookmark())
  places.bookmarks[22].train.chain = 9e6
  tab = open_saved(places: json.encode(places), is_paused: false)
  tab.click("16×")
  wait(6s)
  tab.reload()
  expect tab.texts(css(".milepost strong")) == ["6"]
}

test "someone who asks for less motion boards a train that's paused" {
  tab = open_blank_tab()
  tab.set_reduced_motion(true)
  expect start(tab).attribute("Pause", "aria-pressed") == "true"
}

test "a castle's ring is over its red roof, however she turns her head" {
  tab = open_at(Journey(22), :left, is_paused: true)
  first = castle_x(tab)
  drag_mouse(tab, pixel(600.0, 500.0), pixel(750.0, 500.0))
  dragged = castle_x(tab)
  tab.press("right")
  expect dragged > first + 150.0 and castle_x(tab) < dragged - 100.0
}

fn castle_x(tab: BrowserTab) -> F64 {
  wait(1s)
  ring = tab.bounding_box(css(".marker[aria-label^='Castle']"))
  x = ring_middle(ring).x
  roof = tab.color_at(canvas, x, ring.y + ring.height + 8.0)
  expect roof.r > roof.g + 40
  x
}
