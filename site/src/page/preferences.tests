// Choosing miles or kilometers.
import json
import test_tabs { BrowserTab, becomes_true, css, wait }
import ../diary/diary { Entry, Shelf, Sighting }
import ../helpers { at_chain, ridden_until }
import ../journey { Journey }
import ./tabs {
  canvas, change_to, choose_units, diary_lines, hurry_to, note_two, notice, off_center, open_at,
  open_paused, press_and_wait, reload, titles,
}

with test_tabs

const next_stop = css(".next-stop")

fn chosen_in_guide(tab: BrowserTab) -> List<Text> {
  tab.click("Guide and other lines")
  chosen = tab.texts(css(".guide [aria-pressed='true']"))
  tab.click("Close the guide")
  chosen
}

test "the guide starts at Miles, and Kilometers takes effect while she's paused" {
  set_time_limit(120s)
  tab = note_two()
  tab.press("d")
  expect chosen_in_guide(tab) == ["Miles"]
  choose_units(tab, "Kilometers")
  expect chosen_in_guide(tab) == ["Kilometers"]
  expect tab.texts(css(".milepost, .next-stop, .underfoot"))
    == ["Km 8", "Marlcroft in 5.3 km", "On a bridge, falling 1 in 40"]
  expect tab.texts(css(".now"))[1] == "Now 1.7 km off to the left"
  expect tab.texts(diary_lines)
    == ["Km 8.0 Noted 7.9 km off to the left", "Km 8.0 Noted 1.7 km off to the left"]
}

test "she rides to Ashstead in kilometers, and can then read it all in miles" {
  set_time_limit(6m)
  tab = note_two()
  choose_units(tab, "Kilometers")
  hurry_to(tab, 800)
  tab.press("d")
  expect tab.texts(css(".milepost, .next-stop")) == ["Km 16", "Ashstead in 3.5 km"]
  expect tab.texts(css(".now")) == ["Now 3.3 km ahead, to the right", "Now 4.1 km off to the left"]
  hurry_to(tab, 960)
  tab.press("1")
  expect becomes_true(1m, () => tab.is_visible("Standing at Ashstead"))
  tab.press("p")
  expect tab.texts(notice) == ["This is Ashstead. You noted its church 11.5 km back."]
  expect tab.texts(css(".now"))[0] == "Now 130 meters off to the left"
  expect tab.texts(css(".arrival")) == ["Km 19.5 Stopped at its station, 11.5 km later"]
  choose_units(tab, "Miles")
  expect tab.texts(css(".now"))[0] == "Now 140 yards off to the left"
  expect tab.texts(css(".arrival")) == ["Mile 12.1 Stopped at its station, 7.2 miles later"]
}

test "a reappearance is announced in her units, after the same quarter of a mile" {
  set_time_limit(3m)
  tab = note_two()
  choose_units(tab, "Kilometers")
  tab.press("s")
  hurry_to(tab, 419)
  press_and_wait(tab, "s")
  expect tab.texts(notice) == ["There’s Penfield Castle again, 1.8 km off to the left."]
}

fn saved_by(tab: BrowserTab) -> List<Text?> {
  [tab.stored(:local, "places"), tab.stored(:local, "diaries")]
}

test "changing units keeps her place, her diary and what she follows, and she can change back" {
  set_time_limit(3m)
  (tab, second) = (note_two(), open_paused())
  for key in ["f", "d"] { tab.press(key) }
  wait(6s)
  (before, words) = (saved_by(tab), tab.screen())
  choose_units(tab, "Kilometers")
  expect saved_by(tab) == before and tab.texts(css(".plate p")) == ["Following Penfield Castle"]
  expect off_center(tab, "Penfield Castle").abs() < 1.0
  expect second.texts(next_stop) == ["Marlcroft in 5.3 km"]
  expect not ["mile", "yard", "feet"].any(word => tab.screen().lower_ascii().contains(word))
  choose_units(tab, "Miles")
  expect saved_by(tab) == before and tab.screen() == words
}

test "a peak that's noted on another line is metric too, before and after a reload" {
  set_time_limit(3m)
  tab = open_paused()
  choose_units(tab, "Kilometers")
  change_to(tab, "1")
  tab.press("n")
  for _ in 0..2 {
    tab.press("d")
    expect tab.texts(titles) == ["Duncroft Crag"]
    expect tab.has_text(css(".caption"), "Peak of 1,477 meters ·")
    expect tab.texts(diary_lines) == ["Km 7.8 Noted 10.3 km off to the left"]
    reload(tab)
  }

  tab.press("d")
  choose_units(tab, "Miles")
  expect tab.has_text(css(".caption"), "Peak of 4,846 feet ·")
  expect tab.texts(diary_lines) == ["Mile 4.8 Noted 6.4 miles off to the left"]
}

test "a ring that isn't noted gives its distance in her units" {
  set_time_limit(120s)
  tab = open_paused()
  expect tab.count(css(".marker[aria-label='Castle, 1.1 miles away']")) == 1
  choose_units(tab, "Kilometers")
  expect tab.count(css(".marker[aria-label='Castle, 1.7 km away']")) == 1
  expect tab.count(css(".marker[aria-label*='mile']")) == 0
}

test "the last choice in either tab serves both, on any line and after a reload" {
  set_time_limit(3m)
  (first, second) = (open_paused(), open_paused())
  change_to(second, "1")
  choose_units(first, "Kilometers")
  expect second.has_text(next_stop, " km") and chosen_in_guide(second) == ["Kilometers"]
  reload(second)
  expect second.has_text(next_stop, " km")
  choose_units(second, "Miles")
  expect first.texts(next_stop) == ["Marlcroft in 3.3 miles"]
}

test "a choice that can't be read gives Miles, costs nothing else, and can be made again" {
  set_time_limit(3m)
  tab = note_two()
  choose_units(tab, "Kilometers")
  expect tab.stored(:local, "units") == `"kilometers"`
  tab.store(:local, "units", each(`"furlongs"`, `"kilom`, "", "7"))
  reload(tab)
  tab.press("d")
  expect tab.texts(css(".milepost, .next-stop")) == ["Mile 4", "Marlcroft in 3.3 miles"]
  expect tab.texts(titles) == ["St Giles’s, Ashstead", "Penfield Castle"]
  choose_units(tab, "Kilometers")
  reload(tab)
  expect tab.texts(next_stop) == ["Marlcroft in 5.3 km"]
}

test "the choice takes effect even if there's no room to save it" {
  set_time_limit(120s)
  tab = open_paused()
  tab.set_storage_full(true)
  choose_units(tab, "Kilometers")
  expect tab.texts(next_stop) == ["Marlcroft in 5.3 km"]
}

// Whether there's a post's yellow plate a little to the right of the window's middle.
fn shows_post(tab: BrowserTab) -> Bool {
  color = tab.color_at(canvas, 750.0, 400.0)
  color.r > 235 and 195 < color.g < 215 and color.b < 90
}

test "the posts beside the line change while she's paused" {
  set_time_limit(120s)

  // This is just short of nine kilometers, and 32 chains from a milepost.
  tab = open_at(at_chain(22, 447.33), :left, is_paused: true)
  expect not shows_post(tab)
  choose_units(tab, "Kilometers")
  expect shows_post(tab)
  choose_units(tab, "Miles")
  expect not shows_post(tab)
}

test "repainting the posts isn't a fresh look, and writes nothing in her diary" {
  set_time_limit(120s)
  journey = ridden_until(Journey(22), it => it.train.is_at_station())
  tab = open_at(journey, :left, is_paused: true)

  // Another tab, further back, notes this station's church. Her next look will record the stop.
  var shelf = Shelf {}
  noted = Sighting { chain: 400, hour: 7, side: :left, distance: 5000 }
  _ = shelf.open(22).add(Entry { plot: journey.stop().church.plot, noted })
  tab.store(:local, "diaries", json.encode(shelf))
  choose_units(tab, "Kilometers")
  expect tab.stored(:local, "diaries") == json.encode(shelf)
  press_and_wait(tab, "left")
  expect tab.texts(notice) == ["This is Marlcroft. You noted its church 5.3 km back."]
}
