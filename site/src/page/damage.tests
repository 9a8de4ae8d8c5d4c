// What the page makes of saved text that has been damaged.
import json
import test_tabs { css }
import ../diary/diary { Entry, Sighting }
import ../helpers { at_chain }
import ../journey { Bookmark, largest_count }
import ../land/country { Country }
import ../land/landmarks { town }
import ../land/plots { Plot }
import ./tabs { change_to, choose_units, diary_lines, open_paused, open_saved, titles }

with test_tabs

fn entry(column: Int, chain: Int, side: Str = "left") -> Text {
  noted = json.fill(`{"chain": ?, "hour": 7, "side": ?, "distance": 7886}`, chain, side)
  "\{\"plot\": {json.encode(Plot { column, row: 0 })}, \"noted\": {noted}, \"again\": []}"
}

fn on_line(line: Int, entries: [Text]) -> Text {
  "[{line}, \{\"entries\": [{entries.join(", ")}]}]"
}

fn shelf(diaries: [Text]) -> Text { "\{\"diaries\": [{diaries.join(", ")}]}" }

test "a bad word in line 13’s diary costs line 22’s nothing, then or after a save" {
  set_time_limit(120s)
  saved = shelf([on_line(22, [entry(6, 399)]), on_line(13, [entry(6, 399, side: "up")])])
  tab = open_saved(diaries: saved)
  tab.click("Diary")
  expect tab.texts(titles) == ["St Giles’s, Ashstead"]
  change_to(tab, "13")
  expect tab.is_visible(css(".blank")) and tab.count(css(".count")) == 0
  change_to(tab, "22")
  tab.press("n")
  tab.reload()
  tab.click("Diary")
  expect tab.texts(titles) == ["Penfield Castle", "St Giles’s, Ashstead"]
}

test "an absurd plot is left out, and of two entries for one landmark the first is kept" {
  entries = [entry(6, 399), entry(9_000_000_000_000_000, 500), entry(6, 629)]
  tab = open_saved(diaries: shelf([on_line(22, entries)]))
  tab.click("Diary")
  expect tab.texts(diary_lines) == ["Mile 4.9 Noted 4.9 miles off to the left"]
  expect tab.texts(css(".pin")) == ["1"] and tab.texts(css(".count")) == ["1"]
}

test "the diary and its map open at the furthest entry that's accepted" {
  set_time_limit(120s)
  plot = town(Country(22), largest_count / 200).plot
  noted = Sighting { chain: largest_count, hour: largest_count, side: :left, distance: 100_000 }
  saved = json.encode(Entry { plot, noted, again: [noted], arrival: largest_count })
  tab = open_saved(diaries: shelf([on_line(22, [saved])]))
  tab.click("Diary")
  expect tab.count(diary_lines) == 3 and tab.count(css(".pin")) == 1
  expect tab.texts(css(".diary article b"))[0] == "Mile 750000000.0"
  choose_units(tab, "Kilometers")
  expect tab.texts(diary_lines)[0] == "Km 1207020000.0 Noted 100.0 km off to the left"
}

test "a bookmark that can’t be read restarts only its own line" {
  set_time_limit(120s)
  sound = at_chain(22, 616.0).bookmark()
  later = at_chain(13, 616.0).bookmark()
  spoiled = json.encode(Bookmark { ..later, hours: 12.5 }).replace(`"hours":12.5`, `"hours":"soon"`)
  tab = open_saved(
    places: "\{\"line\": 22, \"bookmarks\": [[22, {json.encode(sound)}], [13, {spoiled}]]}"
  )
  expect tab.texts(css(".milepost strong, .next-stop")) == ["7", "Marlcroft in 0.6 miles"]
  change_to(tab, "13")
  first_visit = open_paused(browser: "another")
  change_to(first_visit, "13")
  expect tab.texts(css(".progress")) == first_visit.texts(css(".progress"))
  tab.reload()
  change_to(tab, "22")
  expect tab.texts(css(".next-stop")) == ["Marlcroft in 0.6 miles"]
}
