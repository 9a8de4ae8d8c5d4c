import test_tabs { becomes_true, css, wait }
import ../helpers { at_chain }
import ../journey { Journey }
import ../numbers { length }
import ./saved_text { open_old_diary }
import ./tabs {
  approaching, castle, change_to, diary_lines, noted_names, notice, open_at, open_paused,
  open_running, press_and_wait, tap_church, titles, type_key,
}

with test_tabs

test "a tap on a ring writes down the landmark's name, and where and how far off it was seen" {
  (tab, journey, side) = approaching()
  church = journey.stop().church
  expect tab.is_visible(css(".hint"))
  tap_church(tab)
  expect tab.texts(css(".marker.noted")) == [church.name] and not tab.is_visible(css(".hint"))
  tab.click("Diary")
  meters = length(F64(church.x) - journey.place().x, F64(church.y) - journey.place().y)
  mile = ((journey.train.chain / 8.0).floor() / 10.0).to_fixed(1)
  expect tab.texts(titles) == [church.name]
  expect tab.texts(diary_lines)
    == ["Mile {mile} Noted {round(meters * 0.10936)}0 yards off to the {side.name}"]
  expect tab.texts(css(".caption")) == ["Town church · Day 1, morning"]
}

test "a noted church arrives as a station, and is still in the diary after a reload" {
  (tab, journey, _) = approaching()
  tap_church(tab)
  tab.click("4×")
  news = "This is {journey.stop().name}. You noted its church 40 yards back."
  expect becomes_true(4s, () => tab.is_visible(news))
  tab.reload()
  tab.click("Diary")
  expect tab.texts(css(".arrival span")) == ["Stopped at its station, 40 yards later"]
}

test "a church's arrival is recorded while the diary fills a small phone's screen" {
  (tab, journey, _) = approaching()
  tap_church(tab)
  tab.resize(568, 320)
  tab.click("Diary")
  tab.click("4×")
  expect becomes_true(4s, () => tab.is_visible("Standing at {journey.stop().name}"))
  expect tab.texts(css(".arrival span")) == ["Stopped at its station, 40 yards later"]
}

test "on a screen of any size, the diary and the rings keep up with the fastest train" {
  set_time_limit(120s)
  (width, height) = each((320, 256), (320, 568), (600, 360), (700, 100), (900, 500))
  (tab, _, _) = approaching()
  tap_church(tab)
  tab.resize(width, height)
  for key in ["d", "3"] { tab.press(key) }
  wait(6s)
  press_and_wait(tab, "p")
  expect tab.count(css(".arrival")) == 1

  // A page that opens at this spot has no rings left over from before.
  rings = tab.count(css(".marker"))
  tab.reload()
  press_and_wait(tab, "d")
  expect tab.count(css(".marker")) == rings
}

test "an entry that's crossed out can be put back" {
  (tab, journey, _) = approaching()
  name = journey.stop().church.name
  tap_church(tab)
  tab.click("Diary")
  tab.click("Cross out {name}")
  expect tab.count(titles) == 0 and tab.is_visible(css(".blank"))
  tab.click("Undo")
  expect tab.texts(titles) == [name]
}

test "Dismiss leaves an entry crossed out, and closing the diary gives its button the focus" {
  set_time_limit(120s)
  tab = open_paused()
  for key in ["n", "d"] { tab.press(key) }
  tab.click("Cross out {castle}")
  expect tab.texts(css(".offers span")) == ["{castle} is crossed out."]
  tab.click(css(".offers [aria-label='Dismiss']"))
  expect tab.count(css(".offers .toast")) == 0 and tab.is_visible(css(".blank"))
  tab.click("Close the diary")
  expect not tab.is_visible(css(".diary")) and tab.is_focused("Diary")
  tab.press("enter")
  expect tab.is_visible(css(".diary")) and tab.count(titles) == 0
}

test "Undo brings back an entry's history, though she has tapped its landmark again meanwhile" {
  (tab, journey, _) = approaching()
  tap_church(tab)
  tab.click("4×")
  expect becomes_true(4s, () => tab.is_visible("Standing at {journey.stop().name}"))
  tab.click("Pause")
  tab.click("Diary")
  before = tab.texts(diary_lines)
  tab.click("Cross out {journey.stop().church.name}")
  tap_church(tab)
  tab.click("Undo")
  expect tab.texts(diary_lines) == before and before.size == 2
}

test "two tabs write in one diary, and neither loses the other's notes" {
  (first, _, _) = approaching()
  second = open_running()
  tap_church(first)
  second.press("n")
  first.click("Diary")
  second.click("Diary")
  expect first.count(titles) == 2 and first.texts(titles) == second.texts(titles)
}

test "the far church on the first screen turns out to be the second stop" {
  set_time_limit(3m)
  name = Journey(22).route.stop(3).name
  tab = open_running()
  tab.click(css(".marker[aria-label^='Town church']"))
  tab.click("16×")
  expect becomes_true(1m, () => tab.has_text(css(".next-stop"), "Standing at {name}"))
  tab.click("Diary")
  lines = tab.texts(css(".diary article li span"))
  expect tab.texts(titles)[0].ends_with(name) and lines[0] == "Noted 4.9 miles off to the left"
  expect lines[1].starts_with("Seen again, ")
  expect lines[lines.size - 1].starts_with("Stopped at its station, ")
}

test "Undo puts a whole entry back in its own line's diary, even after she has changed trains" {
  set_time_limit(120s)
  tab = open_old_diary()
  before = tab.texts(css(".diary article"))
  tab.click("Cross out St Giles’s, Ashstead")
  change_to(tab, "1")
  tab.click("Undo")
  expect tab.count(css(".count")) == 0
  change_to(tab, "22")
  expect tab.texts(css(".diary article")) == before and before.size == 2
}

test "N notes the nearest landmark that's new, until there are none" {
  tab = open_at(Journey(22), :left, is_paused: true)
  tab.press("n")
  expect tab.texts(css(".marker.noted")) == ["Penfield Castle"]
  tab.press("n")
  tab.press("n")
  expect tab.texts(css(".count")) == ["2"] and tab.is_visible("There’s nothing new in sight.")
}

test "there's nothing to note when she has only sky or grass in view" {
  tab = open_at(Journey(22), :left, is_paused: true)
  way = each("up", "down")
  for _ in 0..4 {
    type_key(tab, "+")
    tab.press(way)
  }

  wait(1s)
  tab.press("n")
  expect tab.count(css(".marker")) == 0 and tab.is_visible("There’s nothing new in sight.")
}

test "there's nothing to note from a tunnel, though she looks toward its mouth" {
  set_time_limit(120s)
  tab = open_at(at_chain(22, 569.0), :left, is_paused: true)
  for _ in 0..10 { tab.press("right") }
  wait(1s)
  tab.press("n")
  expect tab.texts(notice) == ["There’s nothing new in sight."] and noted_names(tab) == []
}
