import test_tabs { BrowserTab, becomes_true, css, wait }
import ../gaze { Gaze, Side }
import ../helpers { at_chain, ridden_until }
import ../journey { Journey }
import ../numbers { length }
import ../scene/camera { pixel }
import ../scene/picture { Scenery }
import ./tabs {
  change_to, click_at, diary_lines, drag_mouse, open_at, open_running, open_saved, press_and_wait,
  ring_middle, titles, type_key,
}

with test_tabs

// The side whose window has the next stop's church well inside it.
fn church_side(edit scenery: Scenery, journey: Journey) -> Side? {
  Side.all.first_where(side => {
    picture = scenery.compose(journey, Gaze { side }, pixel(800.0, 736.0), :miles)
    picture.sights.any(sight => sight.landmark == journey.stop().church)
  })
}

// A paused train that's drawing in to a station, with the town's church in view.
fn approaching() -> (BrowserTab, Journey, Side) {
  var scenery = Scenery()
  journey = ridden_until(Journey(1), it => it.stop().chain - it.chain() <= 2)
  side = church_side(edit scenery, journey) else panic("the church is out of sight")
  tab = open_at(journey, side, is_paused: true)
  (tab, journey, side)
}

fn tap_church(tab: BrowserTab) {
  tab.click(css(".marker[aria-label^='Town church'][aria-label*='yards']"))
}

test "a tap on a ring writes down the landmark's name, and where and how far off it was seen" {
  (tab, journey, side) = approaching()
  church = journey.stop().church
  expect tab.is_visible(css(".hint"))
  tap_church(tab)
  expect tab.texts(css(".marker.noted")) == [church.name] and not tab.is_visible(css(".hint"))
  tab.click("Diary")
  meters = length(F64(church.x) - journey.place().x, F64(church.y) - journey.place().y)
  mile = ((journey.train.chain / 8.0).floor() / 10.0).to_fixed(1)
  expect tab.texts(titles) == [church.name]
  expect tab.texts(diary_lines)
    == ["Mile {mile} Noted {round(meters * 0.10936)}0 yards off to the {side.name}"]
  expect tab.texts(css(".caption")) == ["Town church · Day 1, morning"]
}

test "a tap on the building itself notes it, but a tap on the sky or a drag doesn't" {
  (tab, journey, _) = approaching()
  x = ring_middle(tab.bounding_box(css(".marker[aria-label*='yards']"))).x
  click_at(tab, pixel(640.0, 60.0))
  drag_mouse(tab, pixel(x, 330.0), pixel(x, 350.0))
  expect tab.count(css(".marker.noted")) == 0
  click_at(tab, pixel(x, 350.0))
  expect tab.texts(css(".marker.noted")) == [journey.stop().church.name]
}

test "a tap on a town church's ring doesn't note the village whose ring is beside it" {
  tab = open_at(at_chain(22, 417.05), :right, is_paused: true)
  click_at(tab, ring_middle(tab.bounding_box(css(".marker[aria-label^='Town church']"))))
  tab.click("Diary")
  expect tab.texts(css(".caption")) == ["Town church · Day 1, morning"]
}

test "in a crowd of rings and names, a tap anywhere in a ring notes that ring's landmark" {
  set_time_limit(120s)

  // At each of these chains, one landmark is passing another.
  chain = each(413.15, 417.05, 443.15, 447.05)
  x = each(-5.0, 5.0)
  tab = open_at(at_chain(22, chain), :right, is_paused: true)
  markers = tab.bounding_boxes(css(".marker"))
  expect markers.any(one => markers.count(other => other.overlaps(one)) > 1)
  for i, marker in markers {
    click_at(tab, ring_middle(marker) + pixel(x, 0.0))
    expect tab.bounding_boxes(css(".marker.noted")) == markers[..i + 1]
  }
}

test "a second tap opens the diary, and adds nothing to it" {
  (tab, journey, _) = approaching()
  tap_church(tab)
  tab.click(css(".marker.noted"))
  expect tab.texts(titles) == [journey.stop().church.name] and tab.texts(css(".count")) == ["1"]
}

test "a noted church arrives as a station, and is still in the diary after a reload" {
  (tab, journey, _) = approaching()
  tap_church(tab)
  tab.click("4×")
  news = "This is {journey.stop().name}. You noted its church 40 yards back."
  expect becomes_true(4s, () => tab.is_visible(news))
  tab.reload()
  tab.click("Diary")
  expect tab.texts(css(".arrival span")) == ["Stopped at its station, 40 yards later"]
}

test "a church's arrival is recorded while the diary fills a small phone's screen" {
  (tab, journey, _) = approaching()
  tap_church(tab)
  tab.resize(568, 320)
  tab.click("Diary")
  tab.click("4×")
  expect becomes_true(4s, () => tab.is_visible("Standing at {journey.stop().name}"))
  expect tab.texts(css(".arrival span")) == ["Stopped at its station, 40 yards later"]
}

test "on a screen of any size, the diary and the rings keep up with the fastest train" {
  set_time_limit(120s)
  (width, height) = each((320, 256), (320, 568), (600, 360), (700, 100), (900, 500))
  (tab, _, _) = approaching()
  tap_church(tab)
  tab.resize(width, height)
  for key in ["d", "3"] { tab.press(key) }
  wait(6s)
  press_and_wait(tab, "p")
  expect tab.count(css(".arrival")) == 1

  // A page that opens at this spot has no rings left over from before.
  rings = tab.count(css(".marker"))
  tab.reload()
  press_and_wait(tab, "d")
  expect tab.count(css(".marker")) == rings
}

test "a peak reappears once she has been away on the other side for a while" {
  set_time_limit(120s)
  tab = open_at(Journey(1), :left, is_paused: true)
  tab.press("n")
  tab.press("d")
  name = tab.texts(titles)[0]
  for (away, lines) in [(1s, 1), (6s, 2)] {
    tab.press("s")
    tab.press("2")
    wait(away)
    tab.press("p")
    press_and_wait(tab, "s")
    expect tab.count(diary_lines) == lines
  }

  expect tab.texts(css(".marker.noted")) == [name]
  expect tab.texts(css(".diary article li span"))[1].starts_with("Seen again, ")
}

test "an entry that's crossed out can be put back" {
  (tab, journey, _) = approaching()
  name = journey.stop().church.name
  tap_church(tab)
  tab.click("Diary")
  tab.click("Cross out {name}")
  expect tab.count(titles) == 0 and tab.is_visible(css(".blank"))
  tab.click("Undo")
  expect tab.texts(titles) == [name]
}

test "Undo brings back an entry's history, though she has tapped its landmark again meanwhile" {
  (tab, journey, _) = approaching()
  tap_church(tab)
  tab.click("4×")
  expect becomes_true(4s, () => tab.is_visible("Standing at {journey.stop().name}"))
  tab.click("Pause")
  tab.click("Diary")
  before = tab.texts(diary_lines)
  tab.click("Cross out {journey.stop().church.name}")
  tap_church(tab)
  tab.click("Undo")
  expect tab.texts(diary_lines) == before and before.size == 2
}

test "two tabs write in one diary, and neither loses the other's notes" {
  (first, _, _) = approaching()
  second = open_running()
  tap_church(first)
  second.press("n")
  first.click("Diary")
  second.click("Diary")
  expect first.count(titles) == 2 and first.texts(titles) == second.texts(titles)
}

test "saved text that makes no sense gives a fresh journey and an empty diary" {
  tab = open_saved(places: `{"line": -4}`, diaries: "scribble", is_paused: false)
  tab.click("Diary")
  expect tab.is_visible(css(".blank")) and tab.has_text(css(".time"), "Day 1, early morning")
}

test "the far church on the first screen turns out to be the second stop" {
  set_time_limit(3m)
  name = Journey(22).route.stop(3).name
  tab = open_running()
  tab.click(css(".marker[aria-label^='Town church']"))
  tab.click("16×")
  expect becomes_true(1m, () => tab.has_text(css(".next-stop"), "Standing at {name}"))
  tab.click("Diary")
  lines = tab.texts(css(".diary article li span"))
  expect tab.texts(titles)[0].ends_with(name) and lines[0] == "Noted 4.9 miles off to the left"
  expect lines[1].starts_with("Seen again, ")
  expect lines[lines.size - 1].starts_with("Stopped at its station, ")
}

// These are in the form that the first version of the page saved.
const old_places = `
  {"line": 22, "side": "left", "bookmarks": [[22, {
    "origin": {"town": 5, "peg":
      {"chain": 1605, "x": 21012660, "y": 924150, "heading": 1, "ground": 33259, "rail": 34009}},
    "train": {"chain": 1853.5, "town": 7, "speed": 22.35, "wait": 0},
    "hours": 29.3}]]}
  `

const old_diaries = `
  {"diaries": [[22, {"entries": [
    {"plot": {"column": 3, "row": 0},
     "noted": {"chain": 399, "hour": 7, "side": "left", "distance": 1720},
     "again": []},
    {"plot": {"column": 6, "row": 0},
     "noted": {"chain": 400, "hour": 8, "side": "left", "distance": 7886},
     "again": [{"chain": 1040, "hour": 14, "side": "right", "distance": 1287}],
     "arrival": 973}]}]]}
  `

fn open_old_diary() -> BrowserTab {
  tab = open_saved(places: old_places, diaries: old_diaries)
  tab.click("Diary")
  tab
}

test "a diary and a place that were saved long ago still name the same things" {
  tab = open_old_diary()
  expect tab.texts(css(".milepost strong, .next-stop")) == ["23", "Silverwick in 3.0 miles"]
  expect tab.texts(titles) == ["St Giles’s, Ashstead", "Penfield Castle"]
  expect tab.texts(css(".pin-number")) == ["2", "1"] and tab.texts(css(".pin")) == ["2", "1"]
  expect tab.texts(diary_lines) == [
    "Mile 5.0 Noted 4.9 miles off to the left",
    "Mile 12.1 Stopped at its station, 7.2 miles later",
    "Mile 13.0 Seen again, 0.8 miles off to the right",
    "Mile 4.9 Noted 1.1 miles off to the left",
  ]
}

test "Undo puts a whole entry back in its own line's diary, even after she has changed trains" {
  set_time_limit(120s)
  tab = open_old_diary()
  before = tab.texts(css(".diary article"))
  tab.click("Cross out St Giles’s, Ashstead")
  change_to(tab, "1")
  tab.click("Undo")
  expect tab.count(css(".count")) == 0
  change_to(tab, "22")
  expect tab.texts(css(".diary article")) == before and before.size == 2
}

test "N notes the nearest landmark that's new, until there are none" {
  tab = open_at(Journey(22), :left, is_paused: true)
  tab.press("n")
  expect tab.texts(css(".marker.noted")) == ["Penfield Castle"]
  tab.press("n")
  tab.press("n")
  expect tab.texts(css(".count")) == ["2"] and tab.is_visible("There’s nothing new in sight.")
}

test "there's nothing to note when she has only sky or grass in view" {
  tab = open_at(Journey(22), :left, is_paused: true)
  way = each("up", "down")
  for _ in 0..4 {
    type_key(tab, "+")
    tab.press(way)
  }

  wait(1s)
  tab.press("n")
  expect tab.count(css(".marker")) == 0 and tab.is_visible("There’s nothing new in sight.")
}

test "a landmark that never left the window doesn't reappear because she changed trains" {
  set_time_limit(120s)
  tab = open_at(Journey(22), :left, is_paused: true)
  tab.press("n")
  tab.press("p")
  wait(3s)
  tab.press("p")
  change_to(tab, "13")
  tab.reload()

  // Its mileage is lower, so what was seen there would make the castle seem long gone.
  expect Journey(13).chain() < Journey(22).chain() - 20
  change_to(tab, "22")
  tab.click("Diary")
  expect tab.texts(diary_lines) == ["Mile 4.9 Noted 1.1 miles off to the left"]
}
