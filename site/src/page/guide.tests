import test_tabs { css, role, wait }
import ../journey { Journey }
import ./tabs {
  castle, change_to, note_two, off_center, open_at, plate_of, ring_of, st_giles, type_key, view_of,
}

with test_tabs

test "each line keeps its own place and its own diary" {
  tab = open_at(Journey(1), :left)
  tab.press("n")
  tab.press("3")
  wait(2s)
  tab.press("p")
  left_at = tab.texts(css(".progress"))
  change_to(tab, "2")
  expect tab.has_text(css(".next-stop"), Journey(2).stop().name) and tab.count(css(".count")) == 0
  change_to(tab, "1")
  expect tab.texts(css(".progress")) == left_at and tab.texts(css(".count")) == ["1"]
}

test "another line's window has nothing left in it of the last line's country" {
  tab = open_at(Journey(1), :left, is_paused: true)
  first = view_of(tab)
  change_to(tab, "22")
  changed = view_of(tab)
  tab.reload()
  expect changed == view_of(tab) and changed != first
}

test "a number that's no line's can't be boarded, and typing it doesn't work the shortcuts" {
  tab = open_at(Journey(1), :left, is_paused: true)
  tab.click("Guide and other lines")
  for mistake in ["", "0", "12345", "six"] {
    tab.type(css(".guide input"), mistake)
    expect tab.is_disabled("Change trains")
  }

  tab.click("Close the guide")
  expect tab.attribute("Pause", "aria-pressed") == "true" and tab.has_text(css(".time"), "left")
}

test "changing to the line that she's on only shuts the guide" {
  set_time_limit(120s)
  tab = note_two()
  tab.press("f")
  type_key(tab, "+")
  wait(1s)
  ring = tab.bounding_box(ring_of(st_giles))
  expect off_center(tab, st_giles).round() == 447.0
  change_to(tab, "22")
  expect not tab.is_visible(role(:dialog)) and plate_of(tab) == "Following {castle}"
  expect tab.texts(css(".next-stop")) == ["Marlcroft in 3.3 miles"]
  expect tab.bounding_box(ring_of(st_giles)) == ring
}

test "a surprise is another line" {
  tab = open_at(Journey(1), :left, is_paused: true)
  tab.click("Guide and other lines")
  expect tab.has_text(role(:dialog), "You’re on line 1.")
  tab.click("Surprise me")
  tab.click("Guide and other lines")
  expect not tab.has_text(role(:dialog), "You’re on line 1.")
}

test "the guide explains following, and lists its key" {
  tab = open_at(Journey(1), :left, is_paused: true)
  tab.click("Guide and other lines")
  tab.click("Keys")
  expect tab.has_text(role(:dialog), "Press Follow there, or F")
  expect tab.has_text(role(:dialog), "Follow the nearest noted landmark, or stop")
}
