import test_tabs { BrowserTab, css, wait }
import ../helpers { at_chain, is_deep_in, ridden_until }
import ../journey { Journey }
import ./tabs { choose_units, is_inside, open_at }

with test_tabs

// How many chains ahead of the train the left end of a shape is.
fn chains_to(tab: BrowserTab, selector: Str) -> F64 {
  (tab.bounding_boxes(css(selector))[0].x - tab.bounding_box(css(".section .train")).x - 8.0) / 4.0
}

test "the section shows a tunnel as far ahead as it is, with the mileposts and the next station" {
  journey = ridden_until(Journey(1), it => it.route.work_at(it.train.chain + 30.0) == :tunnel)
  tab = open_at(journey, :right, is_paused: true)
  expect (chains_to(tab, ".section .tunnel") - 30.0).abs() < 1.0
  expect tab.texts(css(".milepost strong")) == ["5"] and tab.texts(css(".tick")) == ["6", "7"]
  expect (chains_to(tab, ".tick path") - (480.0 - journey.train.chain)).abs() < 1.0
  expect tab.texts(css(".halt")) == [journey.stop().name]
  to_station = F64(journey.stop().chain) - journey.train.chain
  expect (chains_to(tab, ".halt circle") + 1.0 - to_station).abs() < 1.0
}

test "the bar gives the work and the slope under the train" {
  journey = ridden_until(Journey(22), it => is_deep_in(it, :bridge))
  (track, chain) = (journey.route.line, journey.chain())
  expect track.peg(chain + 1).rail - track.peg(chain).rail < -490
  tab = open_at(journey, :right, is_paused: true)
  expect tab.texts(css(".underfoot")) == ["On a bridge, falling 1 in 40"]
}

test "the section's ground is the country's, at 0.6 pixels to a meter" {
  journey = ridden_until(Journey(1), it => is_deep_in(it, :tunnel))
  tab = open_at(journey, :right, is_paused: true)
  peg = journey.route.line.peg(journey.chain())
  height = journey.route.country.height(F64(peg.x) / 1000.0, F64(peg.y) / 1000.0)
  points = tab.attribute(css(".section .ground"), "points") else ""
  expect points.contains(" 0.0,{(-0.6 * height).to_fixed(1)} ")
}

test "on line 22, the strip has 7 and 8 whole at mile 7.1, and 11 at mile 10.2" {
  (chain, miles) = each((568.0, "7 8"), (816.0, "10 11"))
  tab = open_at(at_chain(22, chain), :left, is_paused: true)
  strip = tab.bounding_box(css(".section"))
  expect tab.texts(css(".tick")).join(" ") == miles
  expect tab.bounding_boxes(css(".tick text")).all(number => is_inside(number, strip))
}

test "in kilometers, the strip's numbers are at whole kilometers, even while she's paused" {
  set_time_limit(120s)
  journey = Journey(22)
  tab = open_at(journey, :left, is_paused: true)
  choose_units(tab, "Kilometers")
  expect tab.texts(css(".milepost")) == ["Km 8"] and tab.texts(css(".tick")) == ["8", "9", "10"]
  expect (chains_to(tab, ".tick path") - (8000.0 / 20.117 - journey.train.chain)).abs() < 0.1
  choose_units(tab, "Miles")
  expect tab.texts(css(".milepost")) == ["Mile 4"] and tab.texts(css(".tick")) == ["5", "6"]
}

test "the yellow plate changes at the kilometer, and doesn't wait for the next peg" {
  set_time_limit(120s)

  // Nine kilometers is 447.38 chains.
  (chain, words) = each((447.0, "Km 8"), (447.5, "Km 9"))
  journey = at_chain(22, chain)
  tab = open_at(journey, :left, is_paused: true)
  choose_units(tab, "Kilometers")
  expect journey.chain() == 447 and tab.texts(css(".milepost")) == [words]
}

// How many meters the line rises in the next mile and a half.
fn rise_ahead(journey: Journey) -> F64 {
  journey.route.place_at(journey.train.chain + 120.0).z - journey.place().z
}

test "all through a long climb or fall to a station, everything is between the strip's edges" {
  set_time_limit(3m)
  (line, way) = each((1, 1.0), (1, -1.0), (22, 1.0), (22, -1.0))
  journey = ridden_until(
    Journey(line),
    it => way * rise_ahead(it) > 40.0 and it.stop().chain - it.chain() < 120,
  )
  tab = open_at(journey, :left, is_paused: true)
  choose_units(tab, each("Miles", "Kilometers"))
  tab.resize(1500, 600)
  tab.press("3")
  for _ in 0..12 {
    strip = tab.bounding_box(css(".section"))
    for box in tab.bounding_boxes(css(".section :is(.work, .train, circle, text)")) {
      expect strip.y <= box.y and box.y + box.height <= strip.y + strip.height
    }

    words = tab.bounding_boxes(css(".section text"))
    expect words.all(one => words.count(other => other.overlaps(one)) == 1)
    wait(1s)
  }
}
