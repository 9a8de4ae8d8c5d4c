// Where the diary says that a landmark is, and following it.
import json
import test_tabs { BrowserTab, becomes_true, css, wait }
import ../diary/diary { Shelf }
import ../helpers { at_chain }
import ../land/plots { Plot }
import ../scene/camera { pixel }
import ./tabs {
  canvas, castle, change_to, diary_of, drag_mouse, hurry_to, is_at, is_sitting_back, note_two,
  off_center, open_at, open_paused, open_saved, plate_of, press_and_wait, reload, ride_to, ring_of,
  saved_chain, st_giles, titles, type_key,
}

with test_tabs

fn follow_from_diary(tab: BrowserTab, name: Str) {
  tab.press("d")
  tab.click("Follow {name}")
  press_and_wait(tab, "d")
}

fn ride_to_marlcroft(tab: BrowserTab) {
  tab.press("1")
  expect becomes_true(3m, () => tab.is_visible("Standing at Marlcroft"))
}

test "each entry says where its landmark is now, whether or not she can see it" {
  set_time_limit(4m)
  tab = note_two()
  tab.press("d")
  expect tab.texts(css(".now"))[1] == "Now 1.1 miles off to the left"
  hurry_to(tab, 600)
  expect tab.texts(css(".now"))
    == ["Now 4.0 miles off to the left", "Now 2.3 miles behind, to the left"]
  hurry_to(tab, 800)
  expect tab.texts(css(".now"))
    == ["Now 2.1 miles ahead, to the right", "Now 2.5 miles off to the left"]
}

// What she has by Marlcroft, if she notes the first two landmarks and follows the castle.
const diary_if_following: List<Text> = [
  "Mile 4.9 Noted 4.9 miles off to the left",
  "Mile 4.9 Noted 1.1 miles off to the left",
  "Mile 6.4 Seen again, 1.4 miles off to the left",
]

test "she follows the castle through a tunnel and behind a hill, and sees it again" {
  set_time_limit(6m)
  tab = note_two()
  press_and_wait(tab, "f")
  expect plate_of(tab) == "Following {castle}" and off_center(tab, castle).abs() < 1.0
  ride_to(tab, 500)
  expect plate_of(tab) == "Following {castle} hidden" and is_sitting_back(tab)
  ride_to(tab, 528)
  expect plate_of(tab) == "Following {castle}" and off_center(tab, castle).abs() < 1.0
  ride_to(tab, 600)
  expect plate_of(tab) == "Following {castle} hidden" and tab.count(ring_of(castle)) == 0

  // With her head out, the side of the train is on her left, where the curtain would have been.
  coach = tab.color_at(canvas, 20.0, 660.0)
  expect not is_sitting_back(tab) and is_at(tab, "left") and coach.r > coach.g + 20
  ride_to_marlcroft(tab)
  expect diary_of(tab) == diary_if_following
}

test "at every pace, the ring is midway across the window in every frame" {
  set_time_limit(4m)
  tab = note_two()
  press_and_wait(tab, "f")
  tab.set_frame_rate(50)
  tab.press(each("1", "2", "3"))
  for _ in 0..25 {
    wait(20ms)
    expect off_center(tab, castle).abs() < 0.5
  }
}

test "a new choice replaces the last, and she turns to it smoothly from its own side" {
  set_time_limit(120s)
  tab = note_two()
  press_and_wait(tab, "f")
  tab.press("d")
  tab.set_frame_rate(20)
  wait(1s)
  var gaps: List<F64> = [off_center(tab, st_giles)]
  tab.click("Follow {st_giles}")
  for _ in 0..3 {
    wait(50ms)
    gaps.push(off_center(tab, st_giles))
  }

  expect gaps[0] > gaps[1] > gaps[2] > gaps[3] > 5.0
  wait(1s)
  expect plate_of(tab) == "Following {st_giles}" and off_center(tab, st_giles).abs() < 1.0
  tab.click("Stop")
  tab.press("s")
  tab.click("Follow {castle}")
  wait(1s)
  expect is_at(tab, "left") and off_center(tab, castle).abs() < 1.0
}

test "Stop or F ends it, and leaves her head where it is" {
  tab = note_two()
  follow_from_diary(tab, castle)
  if each(true, false) { tab.click("Stop") } else { tab.press("f") }
  wait(1s)
  expect plate_of(tab) == "" and off_center(tab, castle).abs() < 1.0
  hurry_to(tab, 416)
  expect off_center(tab, castle) < -150.0
}

test "F passes over a nearer landmark that isn't noted, and says so if none is" {
  tab = note_two()
  tab.press("d")
  tab.click("Cross out {castle}")
  press_and_wait(tab, "f")
  expect plate_of(tab) == "Following {st_giles}"
  for key in ["f", "s", "f"] { press_and_wait(tab, key) }
  expect plate_of(tab) == "" and tab.is_visible("There’s nothing noted in sight.")
}

test "she sits right back in a tunnel, and afterward looks as closely as she did before" {
  set_time_limit(4m)
  tab = note_two()
  tab.press("f")
  tab.scroll_by(canvas, 0.0, -400.0)
  hurry_to(tab, 500)
  expect is_sitting_back(tab)
  hurry_to(tab, 528)
  press_and_wait(tab, "f")
  press_and_wait(tab, "left")
  zoomed = off_center(tab, castle)
  for _ in 0..4 { press_and_wait(tab, "-") }
  expect zoomed > 1.3 * off_center(tab, castle) > 100.0
}

// How many times closer than usual she's looking. Unzoomed, an arrow moves a ring by 151 pixels.
fn zoom_on(tab: BrowserTab, name: Str) -> Text {
  press_and_wait(tab, "left")
  (off_center(tab, name) / 151.0).to_fixed(1)
}

test "a zoom in a tunnel adds to the one that comes back, which a new choice there forgets" {
  set_time_limit(4m)
  (first, zoom) = each((castle, "2.0"), (st_giles, "1.4"))
  tab = note_two()
  follow_from_diary(tab, first)
  type_key(tab, "+")
  hurry_to(tab, 500)
  follow_from_diary(tab, castle)
  type_key(tab, "+")
  hurry_to(tab, 528)
  expect zoom_on(tab, castle) == zoom
}

test "+ goes on following, an arrow turns her from where she is, and Undo starts nothing" {
  set_time_limit(4m)
  tab = note_two()
  tab.press("f")
  hurry_to(tab, 528)
  type_key(tab, "+")
  wait(1s)
  expect plate_of(tab) == "Following {castle}" and off_center(tab, castle).abs() < 1.0
  press_and_wait(tab, "left")

  // An arrow turns her by 0.15 radians, and + has made her focal length 1,398 pixels.
  expect plate_of(tab) == "" and (off_center(tab, castle) - 211.3).abs() < 1.5
  press_and_wait(tab, "f")
  expect plate_of(tab) == "Following {castle}"
  tab.press("d")
  lines = tab.texts(css("#entry-3-0 li"))
  tab.click("Cross out {castle}")
  tab.click("Undo")
  wait(1s)
  expect plate_of(tab) == "" and tab.texts(css("#entry-3-0 li")) == lines and lines.size > 1
  for key in ["s", "f"] { press_and_wait(tab, key) }
  expect plate_of(tab) == "" and tab.is_visible("There’s nothing noted in sight.")
}

test "a drag or any arrow ends it, and turns her head" {
  set_time_limit(120s)
  tab = note_two()
  press_and_wait(tab, "f")
  before = tab.bounding_box(ring_of(castle))
  match each("drag", "right", "up", "down") {
    "drag" => drag_mouse(tab, pixel(600.0, 560.0), pixel(500.0, 560.0))
    key => tab.press(key)
  }

  wait(1s)
  after = tab.bounding_box(ring_of(castle))
  expect plate_of(tab) == "" and (after.x - before.x).abs() + (after.y - before.y).abs() > 45.0
}

test "Sit back and Change sides end it, by button or by key, and leave her sitting back" {
  set_time_limit(120s)
  (control, side) =
    each(("Sit back", "left"), ("0", "left"), ("Change sides", "right"), ("s", "right"))
  tab = note_two()
  follow_from_diary(tab, st_giles)
  if control.size == 1 { tab.press(control) } else { tab.click(control) }
  wait(1s)
  expect plate_of(tab) == "" and is_sitting_back(tab) and is_at(tab, side)
}

test "pausing, noting, the diary, a tap and the wheel don't end it" {
  set_time_limit(120s)
  tab = open_paused()
  for key in ["n", "f", "p", "p", "n", "d", "d"] { press_and_wait(tab, key) }
  tab.click(ring_of(st_giles))
  tab.click(canvas)
  tab.scroll_by(canvas, 0.0, -200.0)
  wait(1s)
  expect plate_of(tab) == "Following {castle}" and off_center(tab, castle).abs() < 1.0
}

test "a lopsided pinch doesn't end it, unless the finger that's left goes on to drag" {
  tab = note_two()
  press_and_wait(tab, "f")
  tab.finger_down(canvas, 600.0, 600.0)
  tab.finger_down(canvas, 700.0, 600.0, finger: 2)
  tab.finger_move(canvas, 800.0, 600.0, finger: 2)
  tab.finger_up(finger: 2)
  tab.finger_move(canvas, 595.0, 600.0)
  wait(1s)
  expect plate_of(tab) == "Following {castle}" and off_center(tab, castle).abs() < 1.0
  tab.finger_move(canvas, 560.0, 600.0)
  expect plate_of(tab) == ""
}

test "crossing it out in another tab ends it, even in a tab that's hidden until after the Undo" {
  tab = note_two()
  press_and_wait(tab, "f")
  tab.hide()
  other = open_paused()
  other.press("d")
  for control in ["Cross out {castle}", "Undo"] { other.click(control) }
  tab.show()
  wait(1s)
  expect plate_of(tab) == "" and tab.texts(css(".count")) == ["2"]
}

test "she changes sides as the line swings round St Giles’s, and sits back at its station" {
  set_time_limit(6m)
  tab = note_two()
  follow_from_diary(tab, st_giles)
  for (chain, side) in [
    (672, "left"), (680, "left"), (696, "right"), (920, "right"), (968, "left"),
  ] {
    hurry_to(tab, chain)
    expect is_at(tab, side) and plate_of(tab).starts_with("Following {st_giles}")
  }

  expect off_center(tab, st_giles).abs() < 1.0
  tab.press("2")
  expect becomes_true(10s, () => tab.is_visible("Standing at Ashstead"))
  wait(1s)
  expect plate_of(tab) == "" and is_sitting_back(tab) and is_at(tab, "left")
  tab.press("d")
  lines = tab.texts(css("#entry-6-0 li"))
  expect lines.has("Mile 12.1 Stopped at its station, 7.2 miles later")
  expect lines.any(line => line.contains("Seen again") and line.ends_with("off to the right"))
}

test "at 16× she follows the castle past two stations, until it's left behind at mile 14.3" {
  set_time_limit(6m)
  tab = note_two()
  for key in ["f", "3"] { tab.press(key) }
  for town in ["Marlcroft", "Ashstead"] {
    expect becomes_true(30s, () => tab.is_visible("Standing at {town}"))
    expect becomes_true(2s, () => not tab.is_visible("Standing at {town}"))
    expect plate_of(tab).starts_with("Following {castle}")
  }

  tab.press("p")
  hurry_to(tab, 1144)
  tab.press("d")
  lines = tab.texts(css("#entry-3-0 li"))
  expect plate_of(tab).starts_with("Following {castle}") and tab.is_visible("Follow {castle}")
  tab.press("1")
  expect becomes_true(6s, () => tab.is_visible("{castle} is left behind."))
  press_and_wait(tab, "p")
  expect 1144 <= saved_chain(tab) < 1152 and plate_of(tab) == "" and is_sitting_back(tab)
  expect tab.texts(css("#entry-3-0 .now")) == ["Left behind"]
  expect tab.texts(css("#entry-3-0 li")) == lines and not tab.is_visible("Follow {castle}")
}

test "a church that she follows from its own platform is followed out of the station" {
  set_time_limit(120s)
  journey = at_chain(22, 973.0)
  tab = open_at(journey, :left, is_paused: true)
  for key in ["n", "f", "1"] { press_and_wait(tab, key) }
  expect tab.is_visible("Standing at Ashstead") and plate_of(tab) == "Following {st_giles}"
  tab.press("p")
  hurry_to(tab, 976)
  expect plate_of(tab) == "Following {st_giles}" and off_center(tab, st_giles).abs() < 1.0
}

test "after a reload and a change of trains she's following still, and her diary is the same" {
  set_time_limit(6m)
  tab = note_two()
  press_and_wait(tab, "f")
  ride_to(tab, 470)
  reload(tab)
  expect plate_of(tab).starts_with("Following {castle}")
  ride_to(tab, 505)
  change_to(tab, "13")
  expect plate_of(tab) == ""
  change_to(tab, "22")
  expect plate_of(tab) == "Following {castle} hidden"
  ride_to_marlcroft(tab)
  expect diary_of(tab) == diary_if_following
}

test "when she comes back, the very first picture faces it" {
  set_time_limit(120s)
  tab = note_two()
  follow_from_diary(tab, st_giles)
  change_to(tab, "13")
  press_and_wait(tab, "s")
  tab.set_frame_rate(50)
  tab.click("Guide and other lines")
  tab.type(css(".guide input"), "22")
  tab.click("Change trains")
  if each(false, true) { tab.reload() }
  expect becomes_true(1s, () => tab.is_visible(ring_of(st_giles)))
  expect off_center(tab, st_giles).abs() < 1.0 and is_at(tab, "left")
}

test "she comes back to the side that she was on, though it's a few degrees over the line" {
  set_time_limit(4m)
  tab = note_two()
  follow_from_diary(tab, st_giles)
  hurry_to(tab, 681)
  expect is_at(tab, "left") and plate_of(tab) != ""
  change_to(tab, "13")
  press_and_wait(tab, "s")
  reload(tab)
  change_to(tab, "22")
  tab.press("d")
  expect tab.texts(css("#entry-6-0 .now")) == ["Now 3.5 miles ahead, to the right"]
  expect is_at(tab, "left")
}

test "if what she follows is unreadable, absurd or not in the diary, she only keeps her place" {
  set_time_limit(6m)
  tab = note_two()
  tab.press("f")
  hurry_to(tab, 616)
  (places, diaries) = (tab.stored(:local, "places") else "", tab.stored(:local, "diaries") else "")
  tab.close()
  following = `"following":{"plot":{"column":3,"row":0},"side":"left"}`
  absurd = following.replace("3", "9000000000000000")
  var shelf = json.decode<Shelf>(diaries)
  _ = shelf.open(22).cross_out(Plot { column: 3, row: 0 })
  for i, (saved_places, saved_diaries, plate) in [
    (places, diaries, true),
    (places.replace(following, `"following":"the castle"`), diaries, false),
    (places.replace(following, absurd), diaries, false),
    (places, json.encode(shelf), false),
  ] {
    later = open_saved(places: saved_places, diaries: saved_diaries, browser: "sitting {i}")
    later.press("d")
    expect later.texts(css(".milepost strong, .next-stop")) == ["7", "Marlcroft in 0.6 miles"]
    expect later.is_visible("Stop") == plate and later.texts(titles).has(st_giles)

    // Nor does it start again when the entry comes back.
    later.store(:local, "diaries", diaries)
    reload(later)
    expect later.is_visible("Stop") == plate and later.texts(css(".count")) == ["2"]
    later.close()
  }
}

test "with two tabs, what she follows goes with the place that's kept, unless it's crossed out" {
  set_time_limit(4m)
  behind = note_two()
  ahead = open_paused()
  press_and_wait(ahead, "f")
  ride_to(ahead, 405)
  follow_from_diary(behind, st_giles)
  expect plate_of(ahead) == "Following {castle}" and plate_of(behind) == "Following {st_giles}"
  ahead.close()
  is_crossed_out = each(false, true)
  if is_crossed_out {
    behind.press("d")
    for control in ["Cross out {castle}", "Undo"] { behind.click(control) }
  }

  reload(behind)
  expect plate_of(behind) == (if is_crossed_out { "" } else { "Following {castle}" })
  expect saved_chain(behind) == 405
}

test "a landmark that she sees across the line is written down on the side where it stands" {
  tab = open_at(at_chain(22, 1140.1), :right, is_paused: true)
  for _ in 0..10 { tab.press("left") }
  wait(1s)
  for key in ["n", "d"] { tab.press(key) }
  expect tab.texts(css(".now, .diary article li"))
    == ["Now 0.9 miles ahead, to the left", "Mile 14.2 Noted 0.9 miles off to the left"]
}

test "following on one line doesn't move her on another, or write in its diary" {
  set_time_limit(4m)
  tab = note_two()
  press_and_wait(tab, "f")
  change_to(tab, "1")

  // This peak is on the left, and would reappear at once if she came back to that window.
  for key in ["n", "s"] { press_and_wait(tab, key) }
  tab.press("3")
  wait(1500ms)
  tab.press("p")
  change_to(tab, "22")
  expect is_at(tab, "left") and off_center(tab, castle).abs() < 1.0
  if each(false, true) { reload(tab) }
  change_to(tab, "1")
  expect is_at(tab, "right") and is_sitting_back(tab) and diary_of(tab).size == 1
  press_and_wait(tab, "s")
  expect diary_of(tab).size == 2
}

test "looking back at a portal, the castle behind it isn't seen again, and is hidden if followed" {
  set_time_limit(4m)
  crowbury = "Crowbury Castle"
  tab = open_paused()
  for _ in 0..10 { tab.press("right") }
  wait(1s)
  press_and_wait(tab, "n")
  expect tab.count(ring_of(crowbury)) == 1
  press_and_wait(tab, "0")
  hurry_to(tab, 880)
  for _ in 0..10 { tab.press("left") }
  wait(1s)
  expect tab.count(ring_of(crowbury)) == 0 and not tab.has_text(css(".notice"), crowbury)
  expect not diary_of(tab).any(line => line.starts_with("Mile 11.0"))
  press_and_wait(tab, "f")
  expect tab.is_visible("There’s nothing noted in sight.")
  follow_from_diary(tab, crowbury)
  expect plate_of(tab) == "Following {crowbury} hidden"
}
