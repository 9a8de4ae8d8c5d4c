// What the page makes of saved text that has been damaged, or that an older version wrote.
import json
import test_tabs { BrowserTab, css, wait }
import ../diary/diary { Entry, Sighting }
import ../helpers { at_chain }
import ../journey { Bookmark, Journey, largest_count }
import ../land/country { Country }
import ../land/landmarks { town }
import ../land/plots { Plot }
import ../places { Places }
import ./tabs { change_to, choose_units, diary_lines, open_paused, open_saved, titles }

with test_tabs

fn entry(column: Int, chain: Int, side: Str = "left") -> Text {
  noted = json.fill(`{"chain": ?, "hour": 7, "side": ?, "distance": 7886}`, chain, side)
  "\{\"plot\": {json.encode(Plot { column, row: 0 })}, \"noted\": {noted}, \"again\": []}"
}

fn on_line(line: Int, entries: [Text]) -> Text {
  "[{line}, \{\"entries\": [{entries.join(", ")}]}]"
}

fn shelf(diaries: [Text]) -> Text { "\{\"diaries\": [{diaries.join(", ")}]}" }

test "a bad word in line 13’s diary costs line 22’s nothing, then or after a save" {
  set_time_limit(120s)
  saved = shelf([on_line(22, [entry(6, 399)]), on_line(13, [entry(6, 399, side: "up")])])
  tab = open_saved(diaries: saved)
  tab.click("Diary")
  expect tab.texts(titles) == ["St Giles’s, Ashstead"]
  change_to(tab, "13")
  expect tab.is_visible(css(".blank")) and tab.count(css(".count")) == 0
  change_to(tab, "22")
  tab.press("n")
  tab.reload()
  tab.click("Diary")
  expect tab.texts(titles) == ["Penfield Castle", "St Giles’s, Ashstead"]
}

test "an absurd plot is left out, and of two entries for one landmark the first is kept" {
  entries = [entry(6, 399), entry(9_000_000_000_000_000, 500), entry(6, 629)]
  tab = open_saved(diaries: shelf([on_line(22, entries)]))
  tab.click("Diary")
  expect tab.texts(diary_lines) == ["Mile 4.9 Noted 4.9 miles off to the left"]
  expect tab.texts(css(".pin")) == ["1"] and tab.texts(css(".count")) == ["1"]
}

test "the diary and its map open at the furthest entry that's accepted" {
  set_time_limit(120s)
  plot = town(Country(22), largest_count / 200).plot
  noted = Sighting { chain: largest_count, hour: largest_count, side: :left, distance: 100_000 }
  saved = json.encode(Entry { plot, noted, again: [noted], arrival: largest_count })
  tab = open_saved(diaries: shelf([on_line(22, [saved])]))
  tab.click("Diary")
  expect tab.count(diary_lines) == 3 and tab.count(css(".pin")) == 1
  expect tab.texts(css(".diary article b"))[0] == "Mile 750000000.0"
  choose_units(tab, "Kilometers")
  expect tab.texts(diary_lines)[0] == "Km 1207020000.0 Noted 100.0 km off to the left"
}

test "a bookmark that can’t be read restarts only its own line" {
  set_time_limit(120s)
  sound = at_chain(22, 616.0).bookmark()
  later = at_chain(13, 616.0).bookmark()
  spoiled = json.encode(Bookmark { ..later, hours: 12.5 }).replace(`"hours":12.5`, `"hours":"soon"`)
  tab = open_saved(
    places: "\{\"line\": 22, \"bookmarks\": [[22, {json.encode(sound)}], [13, {spoiled}]]}"
  )
  expect tab.texts(css(".milepost strong, .next-stop")) == ["7", "Marlcroft in 0.6 miles"]
  change_to(tab, "13")
  first_visit = open_paused(browser: "another")
  change_to(first_visit, "13")
  expect tab.texts(css(".progress")) == first_visit.texts(css(".progress"))
  tab.reload()
  change_to(tab, "22")
  expect tab.texts(css(".next-stop")) == ["Marlcroft in 0.6 miles"]
}

test "a damaged bookmark that's far down the line doesn't stop her place being kept" {
  set_time_limit(120s)
  var places = Places {}
  places.keep(22, :left, Journey(22).bookmark())
  places.bookmarks[22].train.chain = 9e6
  tab = open_saved(places: json.encode(places), is_paused: false)
  tab.click("16×")
  wait(6s)
  tab.reload()
  expect tab.texts(css(".milepost strong")) == ["6"]
}

test "saved text that makes no sense gives a fresh journey and an empty diary" {
  tab = open_saved(places: `{"line": -4}`, diaries: "scribble", is_paused: false)
  tab.click("Diary")
  expect tab.is_visible(css(".blank")) and tab.has_text(css(".time"), "Day 1, early morning")
}

// These are in the form that the first version of the page saved.
const old_places = `
  {"line": 22, "side": "left", "bookmarks": [[22, {
    "origin": {"town": 5, "peg":
      {"chain": 1605, "x": 21012660, "y": 924150, "heading": 1, "ground": 33259, "rail": 34009}},
    "train": {"chain": 1853.5, "town": 7, "speed": 22.35, "wait": 0},
    "hours": 29.3}]]}
  `

const old_diaries = `
  {"diaries": [[22, {"entries": [
    {"plot": {"column": 3, "row": 0},
     "noted": {"chain": 399, "hour": 7, "side": "left", "distance": 1720},
     "again": []},
    {"plot": {"column": 6, "row": 0},
     "noted": {"chain": 400, "hour": 8, "side": "left", "distance": 7886},
     "again": [{"chain": 1040, "hour": 14, "side": "right", "distance": 1287}],
     "arrival": 973}]}]]}
  `

pub fn open_old_diary() -> BrowserTab {
  tab = open_saved(places: old_places, diaries: old_diaries)
  tab.click("Diary")
  tab
}

test "a diary and a place that were saved long ago still name the same things" {
  tab = open_old_diary()
  expect tab.texts(css(".milepost strong, .next-stop")) == ["23", "Silverwick in 3.0 miles"]
  expect tab.texts(titles) == ["St Giles’s, Ashstead", "Penfield Castle"]
  expect tab.texts(css(".pin-number")) == ["2", "1"] and tab.texts(css(".pin")) == ["2", "1"]
  expect tab.texts(diary_lines) == [
    "Mile 5.0 Noted 4.9 miles off to the left",
    "Mile 12.1 Stopped at its station, 7.2 miles later",
    "Mile 13.0 Seen again, 0.8 miles off to the right",
    "Mile 4.9 Noted 1.1 miles off to the left",
  ]
}

test "what was saved before there was a choice opens as it was, in miles" {
  set_time_limit(120s)
  places = `{"line":22,"side":"left","bookmarks":[[22,{"origin":{"town":0,"peg":{"chain":0,`
    + `"x":965000,"y":-3501000,"heading":0,"ground":16269,"rail":16269}},"train":{"chain":420,`
    + `"town":2,"speed":22.35,"wait":0},"hours":8.1,"lookout":{"since":399,"last_seen":`
    + `[[{"column":3,"row":0},420]]},"following":{"plot":{"column":3,"row":0},"side":"left"}}]]}`
  diaries = `{"diaries":[[22,{"entries":[{"plot":{"column":3,"row":0},`
    + `"noted":{"chain":399,"hour":7,"side":"left","distance":1712},"again":[]}]}]]}`
  tab = open_saved(places: places, diaries: diaries)
  tab.press("d")
  expect tab.texts(css(".milepost, .next-stop")) == ["Mile 5", "Marlcroft in 3.0 miles"]
  expect tab.texts(css(".plate p")) == ["Following Penfield Castle"]
  expect tab.texts(diary_lines) == ["Mile 4.9 Noted 1.1 miles off to the left"]
}
