import test_tabs { BrowserTab, css, wait }
import ../helpers { ridden_until }
import ../journey { Journey }
import ../scene/camera { Pixel, pixel }
import ./tabs { canvas, open_at }

with test_tabs

// The middle of something on the map, in pixels from the map's corner.
fn middle_of(tab: BrowserTab, selector: Str) -> Pixel {
  (box, map) = (tab.bounding_box(css(selector)), tab.bounding_box(css(".sheet svg")))
  pixel(box.x + box.width / 2.0 - map.x, box.y + box.height / 2.0 - map.y)
}

test "on a bridge over a river, the map has the train on water" {
  journey = ridden_until(Journey(1), it => it.route.line.peg(it.chain()).ground < -5000)
  tab = open_at(journey, :right, is_paused: true)
  tab.click("Diary")
  wait(6s)
  train = middle_of(tab, ".passenger circle")
  under = tab.color_at(css(".sheet canvas"), train.x, train.y)
  expect under.b > under.r + 20
  expect tab.texts(css(".station")) == journey.route.stops.map(stop => stop.name)
  expect tab.count(css("polyline.trial")) == 19
}

test "a landmark that's noted from the left window is pinned to the north, where she's looking" {
  tab = open_at(Journey(1), :left, is_paused: true)
  tab.press("n")
  tab.press("d")
  train = middle_of(tab, ".passenger circle")
  to_pin = middle_of(tab, ".pin circle") - train
  expect tab.texts(css(".pin")) == ["1"] and tab.texts(css(".pin-number")) == ["1"]
  expect to_pin.y < 0.0 and to_pin.dot(middle_of(tab, ".passenger path") - train) > 0.0
  expect tab.has_text(
    css(".diary article"),
    "Noted {(to_pin.length() * 44.0 / 1609.0).to_fixed(1)} miles off",
  )
  tab.press("s")
  expect to_pin.dot(middle_of(tab, ".passenger path") - train) < 0.0
}

test "the followed landmark's pin is larger than the rest, and on top of them" {
  tab = open_at(Journey(22), :left, is_paused: true)
  for key in ["n", "n", "d"] { tab.press(key) }
  expect tab.texts(css(".pin")) == ["2", "1"] and tab.count(css(".pin.followed")) == 0
  tab.click("Follow St Giles’s, Ashstead")
  expect tab.texts(css(".pin")) == ["1", "2"] and tab.texts(css(".pin.followed")) == ["2"]
  pins = tab.bounding_boxes(css(".pin circle"))
  expect pins[1].width > 1.3 * pins[0].width
}
