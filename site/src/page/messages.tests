import test_tabs { BoundingBox, BrowserTab, css, wait }
import ../helpers { is_inside, open_at, rings_of }
import ../journey { Journey }

with test_tabs

const nothing_new = "There’s nothing new in sight."
const titles = css(".diary h3")

fn open_on(width: Int, height: Int) -> BrowserTab {
  tab = open_at(Journey(22), :left, is_paused: true)
  tab.resize(width, height)
  tab.press("d")
  wait(1s)
  tab
}

fn boxes_of(tab: BrowserTab, selector: Str) -> List<BoundingBox> {
  if tab.is_visible(css(selector)) { tab.bounding_boxes(css(selector)) } else { [] }
}

fn covers_no_landmark(tab: BrowserTab) -> Bool {
  landmarks = rings_of(tab) + boxes_of(tab, ".marker span")
  boxes_of(tab, ".toast, .hint").all(message => not landmarks.any(it => it.overlaps(message)))
}

test "on a phone, three presses of N leave both landmarks in view, and a fourth leaves Undo" {
  tab = open_on(390, 800)
  for _ in 0..3 { tab.press("n") }
  wait(1s)
  expect tab.texts(css(".marker span")) == ["Penfield Castle", "St Giles’s, Ashstead"]
  expect covers_no_landmark(tab) and tab.is_visible(nothing_new)
  tab.click("Cross out St Giles’s, Ashstead")
  tab.press("n")
  tab.click("Undo")
  expect tab.texts(titles) == ["St Giles’s, Ashstead", "Penfield Castle"]
}

// Each message is whole on the screen, shows once, and covers nothing that she needs.
fn expect_tidy(tab: BrowserTab) {
  wait(1s)
  messages = boxes_of(tab, ".toast, .hint")
  all = messages + boxes_of(tab, ".bar, .diary, .sit-back")
  expect covers_no_landmark(tab)
  expect messages.all(message => all.count(it => it.overlaps(message)) == 1)
  expect messages.all(message => is_inside(message, tab.bounding_box(css(".carriage"))))
  expect Set.of(tab.texts(css(".toast"))).size == tab.count(css(".toast"))
}

test "on any screen, with the diary open or shut, no message covers anything or shows twice" {
  set_time_limit(3m)
  (width, height) = each((320, 568), (390, 800), (640, 568), (800, 380), (1280, 800))
  tab = open_on(width, height)

  // Looking up and down takes the rings to the bottom and the top. First there's only the hint.
  for key in ["up", "d", "up", "0", "d", "n", "n", "n", "n"] {
    tab.press(key)
    expect_tidy(tab)
  }

  for name in ["Penfield Castle", "St Giles’s, Ashstead"] { tab.click("Cross out {name}") }
  for key in ["n", "down", "down", "d", "0", "up", "n"] {
    tab.press(key)
    expect_tidy(tab)
    expect tab.count(css(".toast button", text: "Undo")) == 2
  }
}

test "an offer to Undo lasts its ten seconds, whatever is said meanwhile" {
  tab = open_on(320, 568)
  tab.press("n")
  tab.click("Cross out Penfield Castle")
  tab.hover(css(".milepost"))
  for _ in 0..9 {
    tab.press("n")
    wait(1100ms)
    expect tab.is_visible("Undo")
  }

  wait(1s)
  expect not tab.is_visible("Undo")
}

test "crossing one landmark out twice makes one offer, whose Undo brings back the first note" {
  tab = open_on(1280, 800)
  tab.press("n")
  tab.click("Cross out Penfield Castle")
  tab.press("3")
  wait(500ms)
  for key in ["p", "n"] { tab.press(key) }
  tab.click("Cross out Penfield Castle")
  expect tab.count(css(".toast button", text: "Undo")) == 1
  tab.click("Undo")
  expect tab.texts(css(".diary article li")) == ["Mile 4.9 Noted 1.1 miles off to the left"]
}
