// Ways to put the passenger where a test needs her.
import json
import test_tabs { BoundingBox, BrowserTab, TestColor, css, open_blank_tab, wait }
import ./gaze { Side }
import ./journey { Bookmark, Journey }
import ./land/country { LineNumber }
import ./numbers { floor }
import ./places { Places }
import ./railway/line { Work }

// A line's journey, with the train at just this distance along it.
pub fn at_chain(number: LineNumber, chain: F64) -> Journey {
  var journey = Journey(number)
  advance_to(edit journey, chain)
  journey
}

// Takes the train on to within a few millimeters past a chain, unless it's there already.
pub fn advance_to(edit journey: Journey, chain: F64) {
  // The train never covers two chains in a second, so only the shortest step can overshoot.
  while journey.train.chain < chain {
    journey.advance(((chain - journey.train.chain) / 2.0).clamp(0.0001, 0.25))
  }
}

// Rides on to a place that's known by what's there, and not by its chain.
pub fn ridden_until(take journey: Journey, is_there: fn(Journey) -> Bool) -> Journey {
  while not is_there(journey) { journey.advance(0.25) }
  journey
}

// Whether the train has this kind of work for two chains each way.
pub fn is_deep_in(journey: Journey, work: Work) -> Bool {
  [-2.0, -1.0, 0.0, 1.0, 2.0].all(
    ahead => journey.route.work_at(journey.train.chain + ahead) == work
  )
}

// The same journey at another time of day.
pub fn at_hour(journey: Journey, hours: F64) -> Journey {
  Journey.resume(journey.number, Bookmark { ..journey.bookmark(), hours }) else panic("refused")
}

// Opens the page as if it had been left at this point of a journey.
pub fn open_at(journey: Journey, side: Side, is_paused: Bool = false) -> BrowserTab {
  tab = open_blank_tab()
  tab.set_reduced_motion(is_paused)
  var places = Places {}
  places.keep(journey.number, side, journey.bookmark())
  tab.store(:local, "places", json.encode(places))
  start(tab)
}

// Opens the page, at few frames a second so that a long ride is quick.
pub fn start(tab: BrowserTab) -> BrowserTab {
  tab.set_frame_rate(2)
  tab.visit("/")
  wait(1s)
  tab
}

// A tab whose train is paused each time that it loads.
pub fn open_paused(browser: Str = "tab") -> BrowserTab {
  tab = open_blank_tab(browser: browser)
  tab.set_reduced_motion(true)
  start(tab)
}

// Notes Penfield Castle and St Giles’s, Ashstead, at the start of line 22.
pub fn note_two() -> BrowserTab {
  tab = open_paused()
  for _ in 0..2 { tab.press("n") }
  tab
}

pub fn saved_chain(tab: BrowserTab) -> Int {
  places = json.try_decode<Places>(tab.stored(:local, "places") else "") else panic("no places")
  floor(places.bookmarks[22].train.chain)
}

// Rides a paused train at 1× to within a chain past `chain`. At full speed, each takes 0.9 seconds.
pub fn ride_to(tab: BrowserTab, chain: Int) {
  while saved_chain(tab) < chain {
    time = 900ms * (chain - saved_chain(tab) - 1)
    tab.press("1")
    wait(max(time, 500ms))
    tab.press("p")
  }
}

// Rides most of the way at 16×, for a test that doesn't care what she sees meanwhile.
pub fn hurry_to(tab: BrowserTab, chain: Int) {
  while saved_chain(tab) < chain - 12 {
    tab.press("3")
    wait(500ms * max(1, (chain - saved_chain(tab) - 12) / 9))
    tab.press("p")
  }

  ride_to(tab, chain)
}

pub fn reload(tab: BrowserTab) {
  tab.reload()
  wait(1s)
}

pub fn change_to(tab: BrowserTab, line: Str) {
  tab.click("Guide and other lines")
  tab.type(css(".guide input"), line)
  tab.click("Change trains")
  wait(1s)
}

pub fn choose_units(tab: BrowserTab, label: Str) {
  tab.click("Guide and other lines")
  tab.click(label)
  tab.click("Close the guide")
  wait(1s)
}

// Clicks whatever the page has on top at a spot of the window.
pub fn click_at(tab: BrowserTab, x: F64, y: F64) {
  tab.point_at(css(".pane"), x, y)
  tab.pointer_down()
  tab.pointer_up()
}

// The names in the diary, which is opened for a moment to read them.
pub fn noted_names(tab: BrowserTab) -> List<Text> {
  tab.press("d")
  names = tab.texts(css(".diary h3"))
  tab.press("d")
  names
}

// The colors along a line across the window.
pub fn view_of(tab: BrowserTab) -> List<TestColor> {
  wait(1s)
  List.filled_by(8, i => tab.color_at(css(".pane canvas"), 200.0 + 110.0 * F64(i), 380.0))
}

// A ring is only a part of its marker, which has an unseen margin.
pub fn rings_of(tab: BrowserTab) -> List<BoundingBox> {
  tab.bounding_boxes(css(".marker"))
    .map(marker => BoundingBox { x: marker.x + 8.0, y: marker.y + 12.0, width: 16.0, height: 16.0 })
}

pub fn ring_of(name: Str) -> Text { css(".marker[aria-label='{name}']") }

// How many pixels a landmark's ring is to the right of the middle of the window.
pub fn off_center(tab: BrowserTab, name: Str) -> F64 {
  (ring, pane) = (tab.bounding_box(ring_of(name)), tab.bounding_box(css(".pane")))
  ring.x + ring.width / 2.0 - pane.width / 2.0
}

pub fn is_inside(inner: BoundingBox, outer: BoundingBox) -> Bool {
  outer.x <= inner.x
    and outer.y <= inner.y
    and inner.x + inner.width <= outer.x + outer.width + 0.01
    and inner.y + inner.height <= outer.y + outer.height + 0.01
}
