import test_tabs { BoundingBox, BrowserTab, becomes_true, css, wait }
import ../helpers { at_chain }
import ../journey { Journey }
import ./tabs {
  canvas, carriage, castle, diary_lines, hurry_to, is_inside, note_two, notice, open_at,
  open_paused, press_and_wait, rings_of, titles,
}

with test_tabs

const nothing_new = "There’s nothing new in sight."

fn open_on(width: Int, height: Int) -> BrowserTab {
  tab = open_at(Journey(22), :left, is_paused: true)
  tab.resize(width, height)
  press_and_wait(tab, "d")
  tab
}

fn boxes_of(tab: BrowserTab, selector: Str) -> List<BoundingBox> {
  if tab.is_visible(css(selector)) { tab.bounding_boxes(css(selector)) } else { [] }
}

fn covers_no_landmark(tab: BrowserTab) -> Bool {
  (markers, names) = (boxes_of(tab, ".marker"), boxes_of(tab, ".marker span"))
  boxes_of(tab, ".toast").all(message => not (markers + names).any(it => it.overlaps(message)))
    and boxes_of(tab, ".hint").all(hint => not (rings_of(tab) + names).any(it => it.overlaps(hint)))
}

test "on a phone, three presses of N leave both landmarks in view, and a fourth leaves Undo" {
  tab = open_on(390, 800)
  for _ in 0..3 { tab.press("n") }
  wait(1s)
  expect tab.texts(css(".marker span")) == ["Penfield Castle", "St Giles’s, Ashstead"]
  expect covers_no_landmark(tab) and tab.is_visible(nothing_new)
  tab.click("Cross out St Giles’s, Ashstead")
  tab.press("n")
  tab.click("Undo")
  expect tab.texts(titles) == ["St Giles’s, Ashstead", "Penfield Castle"]
}

// Each message is whole on the screen, shows once, and covers nothing that she needs.
fn expect_tidy(tab: BrowserTab) {
  wait(1s)
  messages = boxes_of(tab, ".toast, .hint")
  all = messages + boxes_of(tab, ".bar, .diary, .sit-back")
  expect covers_no_landmark(tab)
  expect messages.all(message => all.count(it => it.overlaps(message)) == 1)
  expect messages.all(message => is_inside(message, tab.bounding_box(carriage)))
  expect Set.of(tab.texts(css(".toast"))).size == tab.count(css(".toast"))
}

test "on any screen, with the diary open or shut, no message covers anything or shows twice" {
  set_time_limit(3m)
  (width, height) = each((320, 568), (390, 800), (640, 568), (800, 380), (1280, 800))
  tab = open_on(width, height)

  // Looking up and down takes the rings to the bottom and the top. First there's only the hint.
  for key in ["up", "d", "up", "0", "n", "n", "d", "n", "n"] {
    tab.press(key)
    expect_tidy(tab)
  }

  for name in ["Penfield Castle", "St Giles’s, Ashstead"] { tab.click("Cross out {name}") }
  for key in ["n", "down", "down", "d", "0", "up", "n"] {
    tab.press(key)
    expect_tidy(tab)
    expect tab.count(css(".toast button", text: "Undo")) == 2
  }
}

test "an offer to Undo lasts its ten seconds, whatever is said meanwhile" {
  tab = open_on(320, 568)
  tab.press("n")
  tab.click("Cross out Penfield Castle")
  tab.hover(css(".milepost"))
  for _ in 0..9 {
    tab.press("n")
    wait(1100ms)
    expect tab.is_visible("Undo")
  }

  wait(1s)
  expect not tab.is_visible("Undo")
}

test "crossing one landmark out twice makes one offer, whose Undo brings back the first note" {
  tab = open_on(1280, 800)
  tab.press("n")
  tab.click("Cross out Penfield Castle")
  tab.press("3")
  wait(500ms)
  for key in ["p", "n"] { tab.press(key) }
  tab.click("Cross out Penfield Castle")
  expect tab.count(css(".toast button", text: "Undo")) == 1
  tab.click("Undo")
  expect tab.texts(diary_lines) == ["Mile 4.9 Noted 1.1 miles off to the left"]
}

test "an offer waits while the pointer is on it or the guide is open, and F8 reaches it" {
  set_time_limit(120s)
  tab = open_on(320, 568)
  tab.press("n")
  tab.click("Cross out Penfield Castle")
  tab.hover("Undo")
  wait(12s)
  tab.click("Guide and other lines")
  wait(12s)
  tab.click("Close the guide")
  for key in ["f8", "enter"] { tab.press(key) }
  expect tab.texts(titles) == ["Penfield Castle"] and not tab.is_visible("Undo")
}

test "a notice goes after five seconds, or when it's dismissed" {
  tab = open_on(390, 800)
  tab.press("n")
  wait(4900ms)
  expect tab.texts(css(".toast")) == ["Penfield Castle is in your diary."]
  wait(300ms)
  expect tab.count(css(".toast")) == 0
  tab.press("n")
  tab.click("Dismiss")
  expect tab.count(css(".toast")) == 0
}

test "a notice's time stops while the pointer is on it" {
  set_time_limit(120s)
  tab = open_paused()
  tab.press("n")
  tab.hover(notice)
  wait(12s)
  expect tab.texts(notice) == ["{castle} is in your diary."]
  tab.hover(css(".milepost"))
  wait(4500ms)
  expect tab.texts(notice) == ["{castle} is in your diary."]
  wait(1s)
  expect tab.texts(notice) == []
}

test "news of an arrival that's interrupted comes back for the rest of its ten seconds" {
  set_time_limit(4m)
  news = "This is Ashstead. You noted its church 7.2 miles back."
  tab = note_two()
  hurry_to(tab, 960)
  tab.press("1")
  expect becomes_true(1m, () => tab.is_visible("Standing at Ashstead"))
  tab.press("p")
  expect tab.texts(notice) == [news]
  wait(2s)
  tab.press("n")
  expect tab.texts(notice) == [nothing_new]
  for time in [6s, 5s] {
    wait(time)
    expect tab.texts(notice) == [news]
  }

  wait(4s)
  expect tab.texts(notice) == []
}

test "a long notice fits its place over a narrow window" {
  tab = open_at(at_chain(22, 416.2), :right, is_paused: true)
  tab.press("n")
  for key in ["s", "2"] { tab.press(key) }
  wait(5s)
  for key in ["p", "s", "d"] { tab.press(key) }
  wait(1s)
  expect tab.texts(css(".toast"))[0].starts_with("There’s St Giles’s, Heronhurst again, ")
  for width in [320, 375, 640] {
    tab.resize(width, 568)
    expect is_inside(tab.bounding_box(css(".toast span")), tab.bounding_box(css(".notice")))
  }
}

test "where the diary leaves room only for a notice, no old picture is squashed in behind it" {
  tab = open_on(568, 320)
  tab.press("n")
  expect tab.is_visible(nothing_new) and tab.color_at(canvas, 100.0, 18.0).a == 0
  expect_tidy(tab)
}

fn expect_clear_plate(tab: BrowserTab) {
  expect_tidy(tab)
  (plate, words) = (tab.bounding_box(css(".plate")), tab.bounding_box(css(".plate p")))
  others = boxes_of(tab, ".pane, .marker, .marker span, .toast, .diary, .bar")
  expect not others.any(it => it.overlaps(plate))
  expect is_inside(plate, tab.bounding_box(css(".lap"))) and is_inside(words, plate)
  expect is_inside(tab.bounding_box("Stop"), plate)
}

test "on any screen, with the diary open or shut, the plate is whole and covers nothing" {
  set_time_limit(3m)
  (width, height) = each((320, 568), (390, 800), (640, 568), (800, 380), (1280, 800))
  tab = open_at(Journey(22), :left, is_paused: true)
  for key in ["n", "n", "d"] { tab.press(key) }
  tab.resize(width, height)
  tab.click("Follow St Giles’s, Ashstead")
  for _ in 0..2 {
    expect_clear_plate(tab)
    expect tab.texts(css(".plate p")) == ["Following St Giles’s, Ashstead"]
    expect tab.texts(css(".marker span")).has("St Giles’s, Ashstead")
    expect not (rings_of(tab) + boxes_of(tab, ".marker span")).any(
      it => it.overlaps(tab.bounding_box("Sit back"))
    )
    tab.press("d")
  }

  tab.click("Cross out Penfield Castle")
  for key in ["d", "n", "d"] {
    tab.press(key)
    expect_clear_plate(tab)
  }

  tab.click("Stop")
  expect not tab.is_visible(css(".plate"))
}
