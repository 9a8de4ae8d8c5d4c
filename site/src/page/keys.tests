import test_tabs { BrowserTab, css, wait }
import ../numbers { round }
import ./tabs { off_center, open_paused, type_key }

with test_tabs

fn castle_offset(tab: BrowserTab) -> Int {
  wait(1s)
  round(off_center(tab, "Castle, 1.1 miles away"))
}

test "+ looks closer when it's typed with Shift, and is left to the browser with Ctrl" {
  set_time_limit(120s)
  tab = open_paused()
  expect castle_offset(tab) == 29
  type_key(tab, "+", held: ["shift"])
  expect castle_offset(tab) == 41
  for _ in 0..2 { type_key(tab, "-") }
  expect castle_offset(tab) == 29
  type_key(tab, "+", held: ["ctrl"])
  type_key(tab, "+", held: ["ctrl", "shift"])
  expect castle_offset(tab) == 29
}

// What a key does to her head and the pace, from a view that any of them would change.
fn effect_of(tab: BrowserTab, held: [Str], key: Str) -> (Int, List<Text>) {
  tab.press("0")
  type_key(tab, "+")
  type_key(tab, key, held: held)
  pace = tab.texts(css(".controls [aria-pressed='true']"))
  if tab.attribute("Pause", "aria-pressed") == "false" { tab.press("p") }
  (castle_offset(tab), pace)
}

// Which signs and digits need Shift depends on the keyboard.
test "every shortcut that's a sign or a digit does the same with Shift as without" {
  set_time_limit(3m)
  tab = open_paused()
  typed = commands.map(it => if it.keys == "plus" { "+" } else { it.keys })
  idle = effect_of(tab, [], "x")
  for key in typed.filter(it => it.size == 1 and it[0] is not 'a'..='z') {
    plain = effect_of(tab, [], key)
    expect plain != idle and effect_of(tab, ["shift"], key) == plain
  }
}
