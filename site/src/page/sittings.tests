// What a reload, a change of trains or a second tab does to the diary's reappearances.
import json
import test_tabs { BrowserTab, becomes_true, css, open_blank_tab, wait }
import ../helpers { change_to, start }
import ../numbers { floor }
import ../places { Places }

with test_tabs

const diary_at_marlcroft: List<Text> = [
  "Mile 4.9 Noted 4.9 miles off to the left",
  "Mile 7.8 Seen again, 4.0 miles off to the left",
  "Mile 4.9 Noted 1.1 miles off to the left",
]

// A tab whose train is paused each time that it loads.
fn open_paused() -> BrowserTab {
  tab = open_blank_tab()
  tab.set_reduced_motion(true)
  start(tab)
}

// Notes Penfield Castle and St Giles’s, Ashstead, at the start of line 22.
fn note_two() -> BrowserTab {
  tab = open_paused()
  for _ in 0..2 { tab.press("n") }
  tab
}

fn saved_chain(tab: BrowserTab) -> Int {
  places = json.try_decode<Places>(tab.stored(:local, "places") else "") else panic("no places")
  floor(places.bookmarks[22].train.chain)
}

// Rides a paused train at 1× to within a chain past `chain`. At full speed, each takes 0.9 seconds.
fn ride_to(tab: BrowserTab, chain: Int) {
  while saved_chain(tab) < chain {
    time = 900ms * (chain - saved_chain(tab) - 1)
    tab.press("1")
    wait(max(time, 500ms))
    tab.press("p")
  }
}

fn reload(tab: BrowserTab) {
  tab.reload()
  wait(1s)
}

fn diary_of(tab: BrowserTab) -> List<Text> {
  tab.press("d")
  tab.texts(css(".diary article li"))
}

test "St Giles’s reappears at mile 7.8, though she reloads or changes trains at mile 7.7" {
  set_time_limit(4m)
  tab = note_two()
  ride_to(tab, 616)
  if each(true, false) {
    reload(tab)
  } else {
    for line in ["13", "22"] { change_to(tab, line) }
  }

  tab.press("1")
  expect becomes_true(80s, () => tab.is_visible("Standing at Marlcroft"))
  expect diary_of(tab) == diary_at_marlcroft
}

test "a reload at every tenth of a mile neither misses a reappearance nor adds one" {
  set_time_limit(8m)
  tab = note_two()
  for chain in 400..=648 by 8 {
    ride_to(tab, chain)
    reload(tab)
  }

  expect diary_of(tab) == diary_at_marlcroft
}
