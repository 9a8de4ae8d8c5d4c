// Ways to open the page in a tab, to work it and to read it. A spot is in pixels from the page's
// top left corner, which is the window's too.
import json
import test_tabs { BoundingBox, BrowserTab, TestColor, css, open_blank_tab, wait }
import ../gaze { Gaze, Side }
import ../helpers { ridden_until }
import ../journey { Journey }
import ../numbers { floor }
import ../places { Places }
import ../rings { marker_above, marker_beside, ring_radius }
import ../scene/camera { Pixel, pixel }
import ../scene/scenery { Scenery }

pub const carriage = css(".carriage")
pub const canvas = css(".pane canvas")
pub const notice = css(".notice span")
pub const titles = css(".diary h3")
pub const diary_lines = css(".diary article li")

// These two are in the left window at the start of line 22.
pub const castle = "Penfield Castle"
pub const st_giles = "St Giles’s, Ashstead"

// Opens the page, at few frames a second so that a long ride is quick.
pub fn start(tab: BrowserTab) -> BrowserTab {
  tab.set_frame_rate(2)
  tab.visit("/")
  wait(1s)
  tab
}

// Opens the page on some saved text. A train that `is_paused` is paused each time that it loads.
pub fn open_saved(
  places: Str? = none,
  diaries: Str? = none,
  is_paused: Bool = true,
  browser: Str = "tab",
) -> BrowserTab {
  tab = open_blank_tab(browser: browser)
  if is_paused { tab.set_reduced_motion(true) }
  if places is some(text) { tab.store(:local, "places", text) }
  if diaries is some(text) { tab.store(:local, "diaries", text) }
  start(tab)
}

pub fn open_paused(browser: Str = "tab") -> BrowserTab { open_saved(browser: browser) }

pub fn open_running() -> BrowserTab { open_saved(is_paused: false) }

// Opens the page as if it had been left at this point of a journey.
pub fn open_at(journey: Journey, side: Side, is_paused: Bool = false) -> BrowserTab {
  var places = Places {}
  places.keep(journey.number, side, journey.bookmark())
  open_saved(places: json.encode(places), is_paused: is_paused)
}

// Notes Penfield Castle and St Giles’s, Ashstead, at the start of line 22.
pub fn note_two() -> BrowserTab {
  tab = open_paused()
  for _ in 0..2 { tab.press("n") }
  tab
}

// A phone at the start of line 22, on which she's following the castle.
pub fn follow_on_phone() -> BrowserTab {
  tab = open_blank_tab()
  tab.add_touch_screen()
  tab.resize(390, 800)
  tab.set_reduced_motion(true)
  start(tab).press("n")
  press_and_wait(tab, "f")
  tab
}

// A paused train that's drawing in to a station, with the town's church in view.
pub fn approaching() -> (BrowserTab, Journey, Side) {
  var scenery = Scenery()
  journey = ridden_until(Journey(1), it => it.stop().chain - it.chain() <= 2)
  side = church_side(edit scenery, journey) else panic("the church is out of sight")
  tab = open_at(journey, side, is_paused: true)
  (tab, journey, side)
}

// The side whose window has the next stop's church well inside it.
fn church_side(edit scenery: Scenery, journey: Journey) -> Side? {
  Side.all.first_where(side => {
    picture = scenery.compose(journey, Gaze { side }, pixel(800.0, 736.0), :miles)
    picture.sights.any(sight => sight.figure.landmark == journey.stop().church)
  })
}

pub fn tap_church(tab: BrowserTab) {
  tab.click(css(".marker[aria-label^='Town church'][aria-label*='yards']"))
}

pub fn saved_chain(tab: BrowserTab) -> Int {
  places = json.try_decode<Places>(tab.stored(:local, "places") else "") else panic("no places")
  floor(places.bookmarks[22].train.chain)
}

// Rides a paused train at 1× to within a chain past `chain`. At full speed, each takes 0.9 seconds.
pub fn ride_to(tab: BrowserTab, chain: Int) {
  while saved_chain(tab) < chain {
    time = 900ms * (chain - saved_chain(tab) - 1)
    tab.press("1")
    wait(max(time, 500ms))
    tab.press("p")
  }
}

// Rides most of the way at 16×, for a test that doesn't care what she sees meanwhile.
pub fn hurry_to(tab: BrowserTab, chain: Int) {
  while saved_chain(tab) < chain - 12 {
    tab.press("3")
    wait(500ms * max(1, (chain - saved_chain(tab) - 12) / 9))
    tab.press("p")
  }

  ride_to(tab, chain)
}

pub fn reload(tab: BrowserTab) {
  tab.reload()
  wait(1s)
}

pub fn change_to(tab: BrowserTab, line: Str) {
  tab.click("Guide and other lines")
  tab.type(css(".guide input"), line)
  tab.click("Change trains")
  wait(1s)
}

pub fn choose_units(tab: BrowserTab, label: Str) {
  tab.click("Guide and other lines")
  tab.click(label)
  tab.click("Close the guide")
  wait(1s)
}

// Presses a key, and gives her head time to come to rest.
pub fn press_and_wait(tab: BrowserTab, key: Str) {
  tab.press(key)
  wait(1s)
}

// Types a key while some others are held. `tab.press` would take + for a part of a shortcut.
pub fn type_key(tab: BrowserTab, key: Str, held: [Str] = []) {
  for each in held { tab.key_down(each) }
  tab.key_down(key)
  tab.key_up(key)
  for each in held { tab.key_up(each) }
}

// Clicks whatever the page has on top at a spot.
pub fn click_at(tab: BrowserTab, spot: Pixel) {
  tab.point_at(carriage, spot.x, spot.y)
  tab.pointer_down()
  tab.pointer_up()
}

pub fn drag_mouse(tab: BrowserTab, from: Pixel, to: Pixel) {
  tab.point_at(carriage, from.x, from.y)
  tab.pointer_down()
  tab.point_at(carriage, to.x, to.y)
  tab.pointer_up()
}

// Puts two fingers down, moves each in turn, and lifts them.
pub fn pinch(tab: BrowserTab, from: [Pixel; 2], to: [Pixel; 2]) {
  for i, spot in from { tab.finger_down(carriage, spot.x, spot.y, finger: i + 1) }
  for i, spot in to {
    if spot != from[i] { tab.finger_move(carriage, spot.x, spot.y, finger: i + 1) }
  }

  for finger in [1, 2] { tab.finger_up(finger: finger) }
}

// The names in the diary, which is opened for a moment to read them.
pub fn noted_names(tab: BrowserTab) -> List<Text> { glance_in_diary(tab, titles) }

// The same for all that its entries record.
pub fn diary_of(tab: BrowserTab) -> List<Text> { glance_in_diary(tab, diary_lines) }

fn glance_in_diary(tab: BrowserTab, target: Str) -> List<Text> {
  tab.press("d")
  found = tab.texts(target)
  tab.press("d")
  found
}

pub fn plate_of(tab: BrowserTab) -> Text { tab.texts(css(".plate p")).join("") }

pub fn is_at(tab: BrowserTab, side: Str) -> Bool { tab.has_text(css(".time"), "{side} window") }

pub fn is_sitting_back(tab: BrowserTab) -> Bool { not tab.is_visible("Sit back") }

// The colors along a line across the window.
pub fn view_of(tab: BrowserTab) -> List<TestColor> {
  wait(1s)
  List.filled_by(8, i => tab.color_at(css(".pane canvas"), 200.0 + 110.0 * F64(i), 380.0))
}

// A ring is only a part of its marker, which has an unseen margin.
pub fn ring_middle(marker: BoundingBox) -> Pixel {
  pixel(marker.x + marker_beside, marker.y + marker_above)
}

pub fn rings_of(tab: BrowserTab) -> List<BoundingBox> {
  tab.bounding_boxes(css(".marker")).map(marker => {
    corner = ring_middle(marker) - pixel(ring_radius, ring_radius)
    BoundingBox { x: corner.x, y: corner.y, width: 2.0 * ring_radius, height: 2.0 * ring_radius }
  })
}

pub fn ring_of(name: Str) -> Text { css(".marker[aria-label='{name}']") }

// How many pixels a landmark's ring is to the right of the middle of the window.
pub fn off_center(tab: BrowserTab, name: Str) -> F64 {
  ring_middle(tab.bounding_box(ring_of(name))).x - tab.bounding_box(css(".pane")).width / 2.0
}

pub fn is_inside(inner: BoundingBox, outer: BoundingBox) -> Bool {
  outer.x <= inner.x
    and outer.y <= inner.y
    and inner.x + inner.width <= outer.x + outer.width + 0.01
    and inner.y + inner.height <= outer.y + outer.height + 0.01
}
