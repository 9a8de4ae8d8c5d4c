import test_tabs { BrowserTab, css, wait }
import ../helpers { off_center, open_paused }
import ../numbers { round }

with test_tabs

// Types a key while some others are held.
fn type_with(tab: BrowserTab, held: [Str], key: Str) {
  for each in held { tab.key_down(each) }
  tab.key_down(key)
  tab.key_up(key)
  for each in held { tab.key_up(each) }
  wait(1s)
}

fn castle_offset(tab: BrowserTab) -> Int { round(off_center(tab, "Castle, 1.1 miles away")) }

test "+ looks closer when it's typed with Shift, and is left to the browser with Ctrl" {
  set_time_limit(120s)
  tab = open_paused()
  expect castle_offset(tab) == 29
  type_with(tab, ["shift"], "+")
  expect castle_offset(tab) == 41
  for _ in 0..2 { type_with(tab, [], "-") }
  expect castle_offset(tab) == 29
  type_with(tab, ["ctrl"], "+")
  type_with(tab, ["ctrl", "shift"], "+")
  expect castle_offset(tab) == 29
}
