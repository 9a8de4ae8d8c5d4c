import test_tabs { BoundingBox, BrowserTab, css, role, wait }
import ../helpers { at_chain }
import ../numbers { length }
import ./tabs {
  carriage, is_inside, open_at, open_paused, press_and_wait, ring_middle, ring_of, rings_of, titles,
}

with test_tabs

const names = css(".marker span")

fn note_all(tab: BrowserTab) {
  for _ in 0..tab.count(css(".marker")) { tab.press("n") }
  wait(1s)
}

fn covers_nothing(tab: BrowserTab) -> Bool {
  boxes = tab.bounding_boxes(names)
  all = boxes + rings_of(tab)
  boxes.all(name => all.count(other => other.overlaps(name)) == 1)
}

// The other tests take these sizes from rings.stet, so here they're written out.
test "a marker and the notices' place have the sizes that they were designed with" {
  tab = open_paused()
  marker = tab.bounding_box(ring_of("Castle, 1.1 miles away"))
  expect (marker.x.round(), marker.y.round()) == (653.0, 262.0)
  expect (marker.width.round(), marker.height.round()) == (32.0, 38.0)
  expect tab.bounding_box(css(".notice")).height == 36.0
  expect rings_of(tab).all(ring => ring.width == 16.0)
}

test "at mile 5.2, both of the churches that are in line can be read" {
  tab = open_at(at_chain(22, 416.2), :right, is_paused: true)
  rings = rings_of(tab)
  note_all(tab)
  expect tab.texts(names).sorted() == [
    "Oakstoke Mill",
    "St Bede’s, Hazelden",
    "St Bede’s, Kelgrove",
    "St Giles’s, Heronhurst",
    "Thornleigh Castle",
  ]
  expect covers_nothing(tab) and rings_of(tab) == rings
}

fn distance(name: BoundingBox, ring: BoundingBox) -> F64 {
  (x, y) = (ring.x + ring.width / 2.0, ring.y + ring.height / 2.0)
  length(x - x.clamp(name.x, name.x + name.width), y - y.clamp(name.y, name.y + name.height))
}

fn are_as_one(a: BoundingBox, b: BoundingBox) -> Bool { length(a.x - b.x, a.y - b.y) <= 5.0 }

// Each name that shows is whole, and is close to its own ring and no closer to any other.
fn expect_legible(tab: BrowserTab) {
  expect covers_nothing(tab) and tab.count(names) > 0
  (pane, rings) = (tab.bounding_box(css(".pane")), rings_of(tab))
  furniture = tab.bounding_boxes(css(".pane h1, .sit-back"))
  for i, own in rings {
    words = css(".marker:nth-child({i + 1}) span")
    if not tab.is_visible(words) { continue }
    name = tab.bounding_box(words)
    expect is_inside(name, pane) and not furniture.any(it => it.overlaps(name))
    expect distance(name, own) < 16.0
    expect rings.all(
      ring => distance(name, ring) > distance(name, own) - 0.5 or are_as_one(ring, own)
    )
  }
}

test "in any crowd and on any screen, a name is whole, covers nothing and is by its own ring" {
  set_time_limit(3m)

  // At each of these chains, one landmark is passing another.
  tab = open_at(at_chain(22, each(413.15, 417.05, 443.15, 447.05)), :right, is_paused: true)
  note_all(tab)
  for (width, height) in [(1280, 800), (700, 600), (320, 568)] {
    tab.resize(width, height)
    for key in ["d", "down", "d", "0"] {
      press_and_wait(tab, key)
      expect_legible(tab)
    }
  }
}

test "the words that a ring shows under the pointer cover nothing, and move no name" {
  tab = open_at(at_chain(22, 416.2), :right, is_paused: true)
  for _ in 0..4 { tab.press("n") }
  wait(1s)
  before = tab.bounding_boxes(names)
  ring = ring_middle(tab.bounding_box(css(".marker:not(.noted)")))
  tab.point_at(carriage, ring.x - 6.0, ring.y)
  wait(1s)
  expect tab.count(names) == 5 and tab.bounding_boxes(css(".noted span")) == before
  expect_legible(tab)
}

test "on a small phone the farthest names are left out, and their rings still say them aloud" {
  tab = open_at(at_chain(22, 416.2), :right, is_paused: true)
  note_all(tab)
  tab.resize(320, 568)
  press_and_wait(tab, "d")
  expect tab.texts(names).sorted() == ["St Giles’s, Heronhurst", "Thornleigh Castle"]
  expect tab.count(css(".marker.noted")) == 5
    and tab.is_visible(role(:button, "St Bede’s, Kelgrove"))
  tab.resize(390, 800)
  wait(1s)
  expect tab.texts(names).has("St Giles’s, Heronhurst")
}

test "the followed landmark's name gets room before those that are nearer" {
  set_time_limit(120s)
  tab = open_at(at_chain(22, 416.2), :right, is_paused: true)
  note_all(tab)
  tab.resize(320, 568)
  tab.press("d")
  var crowded_out = 0
  for name in tab.texts(titles) {
    tab.click("Follow {name}")
    wait(1s)
    expect tab.texts(names).has(name)
    expect_legible(tab)

    // With her head just where it is, the nearest choose first again.
    tab.click("Stop")
    wait(1s)
    if not tab.texts(names).has(name) { crowded_out += 1 }
  }

  expect crowded_out > 0
}
