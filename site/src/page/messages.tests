import test_tabs { BoundingBox, BrowserTab, css, wait }
import ../helpers { open_at, rings_of }
import ../journey { Journey }

with test_tabs

const nothing_new = "There’s nothing new in sight."
const titles = css(".diary h3")

fn open_on(width: Int, height: Int) -> BrowserTab {
  tab = open_at(Journey(22), :left, is_paused: true)
  tab.resize(width, height)
  tab.press("d")
  wait(1s)
  tab
}

fn boxes_of(tab: BrowserTab, selector: Str) -> List<BoundingBox> {
  if tab.is_visible(css(selector)) { tab.bounding_boxes(css(selector)) } else { [] }
}

fn covers_no_landmark(tab: BrowserTab) -> Bool {
  landmarks = rings_of(tab) + boxes_of(tab, ".marker span")
  boxes_of(tab, ".toast, .hint").all(message => not landmarks.any(it => it.overlaps(message)))
}

test "on a phone, three presses of N leave both landmarks in view, and a fourth leaves Undo" {
  tab = open_on(390, 800)
  for _ in 0..3 { tab.press("n") }
  wait(1s)
  expect tab.texts(css(".marker span")) == ["Penfield Castle", "St Giles’s, Ashstead"]
  expect covers_no_landmark(tab) and tab.is_visible(nothing_new)
  tab.click("Cross out St Giles’s, Ashstead")
  tab.press("n")
  tab.click("Undo")
  expect tab.texts(titles) == ["St Giles’s, Ashstead", "Penfield Castle"]
}
