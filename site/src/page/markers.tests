import test_tabs { BoundingBox, BrowserTab, css, wait }
import ../helpers { open_at, ridden_until, rings_of }
import ../journey { Journey }

with test_tabs

const names = css(".marker span")

fn open_at_chain(chain: Int) -> BrowserTab {
  open_at(ridden_until(Journey(22), it => it.chain() == chain), :right, is_paused: true)
}

fn note_all(tab: BrowserTab) {
  for _ in 0..tab.count(css(".marker")) { tab.press("n") }
  wait(1s)
}

fn covers_nothing(tab: BrowserTab) -> Bool {
  boxes = tab.bounding_boxes(names)
  all = boxes + rings_of(tab)
  boxes.all(name => all.count(other => other.overlaps(name)) == 1)
}

test "at mile 5.2, both of the churches that are in line can be read" {
  tab = open_at_chain(416)
  rings = rings_of(tab)
  note_all(tab)
  expect tab.texts(names).sorted() == [
    "Oakstoke Mill",
    "St Bede’s, Hazelden",
    "St Bede’s, Kelgrove",
    "St Giles’s, Heronhurst",
    "Thornleigh Castle",
  ]
  expect covers_nothing(tab) and rings_of(tab) == rings
}
