// What drags, pinches and the wheel do to her head, wherever in the window they start.
import test_tabs { BrowserTab, css, wait }
import ../journey { Journey }
import ../numbers { round }
import ../scene/camera { Pixel, pixel }
import ./tabs {
  canvas, carriage, castle, click_at, drag_mouse, follow_on_phone, is_inside, noted_names, open_at,
  open_paused, open_running, pinch, press_and_wait, ring_middle, type_key, view_of,
}

with test_tabs

fn castle_x(tab: BrowserTab) -> F64 {
  wait(1s)
  ring = tab.bounding_box(css(".marker[aria-label^='Castle']"))
  x = ring_middle(ring).x
  roof = tab.color_at(canvas, x, ring.y + ring.height + 8.0)
  expect roof.r > roof.g + 40
  x
}

test "dragging, the arrow keys and the wheel each move her head, until she sits back" {
  set_time_limit(120s)
  tab = open_running()
  tab.click("Pause")
  first = view_of(tab)
  match each(0..3) {
    0 => drag_mouse(tab, pixel(600.0, 560.0), pixel(300.0, 560.0))
    1 => tab.press("left")
    else => tab.scroll_by(canvas, 0.0, -200.0)
  }

  expect view_of(tab) != first
  tab.click("Sit back")
  expect view_of(tab) == first and not tab.is_visible("Sit back")
}

test "spreading two fingers or pressing + looks closer, and - looks wider again" {
  set_time_limit(120s)
  tab = open_at(Journey(22), :left, is_paused: true)
  first = castle_x(tab) - 640.0
  zoom = if each(true, false) {
    pinch(
      tab,
      [pixel(600.0, 600.0), pixel(700.0, 600.0)],
      [pixel(550.0, 600.0), pixel(750.0, 600.0)],
    )
    2.0
  } else {
    type_key(tab, "+")
    1.4
  }

  expect (castle_x(tab) - 640.0 - zoom * first).abs() < 1.0
  for _ in 0..2 { tab.press("-") }
  expect (castle_x(tab) - 640.0 - first).abs() < 1.0 and first > 20.0
}

test "a drag that's interrupted lets go of her head" {
  tab = open_running()
  tab.click("Pause")
  tab.finger_down(canvas, 600.0, 560.0)
  tab.finger_move(canvas, 500.0, 560.0)
  tab.cancel_touch()
  turned = view_of(tab)
  tab.point_at(canvas, 200.0, 560.0)
  expect view_of(tab) == turned and tab.is_visible("Sit back")
}

test "a castle's ring is over its red roof, however she turns her head" {
  tab = open_at(Journey(22), :left, is_paused: true)
  first = castle_x(tab)
  drag_mouse(tab, pixel(600.0, 500.0), pixel(750.0, 500.0))
  dragged = castle_x(tab)
  tab.press("right")
  expect dragged > first + 150.0 and castle_x(tab) < dragged - 100.0
}

// Where the rings are tells how she holds her head, and how closely she's looking.
fn rings_in(tab: BrowserTab) -> List<(Int, Int)> {
  tab.bounding_boxes(css(".marker")).map(box => (round(box.x), round(box.y)))
}

test "a pinch from a ring or a name zooms as it does lower down, and she goes on following" {
  set_time_limit(3m)
  (one, other, apart) = each(
    (pixel(195.0, 237.0), pixel(195.0, 317.0), pixel(0.0, 70.0)),
    (pixel(165.0, 212.0), pixel(225.0, 212.0), pixel(30.0, 0.0)),
  )
  var outcomes = List<List<(Int, Int)>>()
  tab = follow_on_phone()
  (before, controls) = (rings_in(tab), tab.bounding_boxes(css(".bar button")))
  for lower in [pixel(0.0, 0.0), pixel(0.0, if apart.y > 0.0 { 38.0 } else { 100.0 })] {
    pinch(tab, [one + lower, other + lower], [one + lower - apart, other + lower + apart])
    wait(1s)
    expect tab.texts(css(".plate p")) == ["Following {castle}"]
      and not tab.is_visible(css(".diary"))
    expect tab.bounding_boxes(css(".bar button")) == controls
    outcomes.push(rings_in(tab))
    for _ in 0..4 { tab.press("-") }
    wait(1s)
  }

  expect outcomes[0] == outcomes[1] and outcomes[0] != before
}

test "a drag from a ring turns her head and notes nothing, and a click on the ring then does" {
  set_time_limit(120s)
  tab = open_paused()
  drag_mouse(tab, pixel(669.0, 482.0), pixel(469.0, 482.0))
  wait(1s)
  turned = rings_in(tab)
  press_and_wait(tab, "0")
  drag_mouse(tab, pixel(669.0, 282.0), pixel(469.0, 282.0))
  wait(1s)
  expect rings_in(tab) == turned and noted_names(tab) == []
  ring = tab.bounding_box(css(".marker[aria-label='Castle, 1.1 miles away']"))
  click_at(tab, ring_middle(ring))
  expect noted_names(tab) == [castle]
}

// She follows the castle from afresh, with a notice and the Sit back button both showing.
fn settle(tab: BrowserTab) {
  for key in ["0", "f", "n"] { press_and_wait(tab, key) }
}

// How a gesture leaves her head, the plate, the diary and the notice.
fn outcome(tab: BrowserTab, gesture: Str, from: Pixel) -> (List<(Int, Int)>, List<Text>) {
  settle(tab)
  inward = pixel(0.0, if from.y < 300.0 { 1.0 } else { -1.0 })
  if gesture == "pinch" {
    // The second finger is the one that moves, so that neither leaves the screen.
    pinch(tab, [from, from + inward * 80.0], [from, from + inward * 200.0])
  } else if gesture == "swipe" {
    tab.finger_down(carriage, from.x, from.y)
    tab.finger_move(carriage, from.x - 13.0, from.y)
    tab.finger_up()
  } else {
    drag_mouse(tab, from, pixel(from.x - 13.0, from.y))
  }

  wait(1s)
  (rings_in(tab), tab.texts(css(".plate p, .diary h3, .count, .notice span")))
}

// The swipe and the drag are short, so that they end on what they began on, as a click does.
test "a pinch, a swipe or a drag does the same from anything that lies over the view" {
  set_time_limit(4m)
  gesture = each("pinch", "swipe", "drag")
  tab = follow_on_phone()
  for _ in 0..2 { settle(tab) }
  (pane, before) = (tab.bounding_box(css(".pane")), rings_in(tab))
  boxes =
    tab.bounding_boxes(css(".carriage :is(button, span, h1, p)")).filter(it => is_inside(it, pane))
  expected = outcome(tab, gesture, pixel(300.0, 400.0))
  expect boxes.size >= 5 and expected.0 != before
  for box in boxes {
    from = pixel((box.x + box.width / 2.0).round(), (box.y + box.height / 2.0).round())
    expect outcome(tab, gesture, from) == expected
  }
}

test "a drag goes on after its ring has left the view, and lets go outside the window" {
  set_time_limit(120s)
  is_by_finger = each(true, false)
  var outcomes = List<List<(Int, Int)>>()
  tab = open_paused()
  for x in [669.0, 769.0] {
    if is_by_finger {
      tab.finger_down(carriage, x, 282.0)
    } else {
      tab.point_at(carriage, x, 282.0)
      tab.pointer_down()
    }

    for left in [650.0, 170.0] {
      if is_by_finger {
        tab.finger_move(carriage, x - left, 780.0)
      } else {
        tab.point_at(carriage, x - left, 780.0)
      }

      wait(1s)
      if left == 650.0 {
        expect tab.count(css(".marker[aria-label='Castle, 1.1 miles away']")) == 0
      }
    }

    if is_by_finger { tab.finger_up() } else { tab.pointer_up() }
    tab.point_at(carriage, 300.0, 300.0)
    for _ in 0..4 { tab.press("down") }
    wait(1s)
    outcomes.push(rings_in(tab))
    press_and_wait(tab, "0")
  }

  expect outcomes[0] == outcomes[1] and not outcomes[0].is_empty()
}
