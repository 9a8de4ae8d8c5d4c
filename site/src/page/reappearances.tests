// When the diary records a reappearance, and what a reload, a change of trains or a second tab does
// to that.
import test_tabs { BrowserTab, becomes_true, css, wait }
import ../journey { Journey }
import ./tabs {
  change_to, diary_lines, diary_of, note_two, open_at, open_paused, press_and_wait, reload, ride_to,
  titles,
}

with test_tabs

test "a peak reappears once she has been away on the other side for a while" {
  set_time_limit(120s)
  tab = open_at(Journey(1), :left, is_paused: true)
  tab.press("n")
  tab.press("d")
  name = tab.texts(titles)[0]
  for (away, lines) in [(1s, 1), (6s, 2)] {
    tab.press("s")
    tab.press("2")
    wait(away)
    tab.press("p")
    press_and_wait(tab, "s")
    expect tab.count(diary_lines) == lines
  }

  expect tab.texts(css(".marker.noted")) == [name]
  expect tab.texts(css(".diary article li span"))[1].starts_with("Seen again, ")
}

test "a landmark that never left the window doesn't reappear because she changed trains" {
  set_time_limit(120s)
  tab = open_at(Journey(22), :left, is_paused: true)
  tab.press("n")
  tab.press("p")
  wait(3s)
  tab.press("p")
  change_to(tab, "13")
  tab.reload()

  // Its mileage is lower, so what was seen there would make the castle seem long gone.
  expect Journey(13).chain() < Journey(22).chain() - 20
  change_to(tab, "22")
  tab.click("Diary")
  expect tab.texts(diary_lines) == ["Mile 4.9 Noted 1.1 miles off to the left"]
}

// What she has by Marlcroft, if she notes the first two landmarks and stays sitting back.
const diary_if_sitting_back: List<Text> = [
  "Mile 4.9 Noted 4.9 miles off to the left",
  "Mile 7.8 Seen again, 4.0 miles off to the left",
  "Mile 4.9 Noted 1.1 miles off to the left",
]

test "St Giles’s reappears at mile 7.8, though she reloads or changes trains at mile 7.7" {
  set_time_limit(4m)
  tab = note_two()
  ride_to(tab, 616)
  take_break(tab, each(:reload, :change_trains))
  tab.press("1")
  expect becomes_true(80s, () => tab.is_visible("Standing at Marlcroft"))
  expect diary_of(tab) == diary_if_sitting_back
}

test "a reload at every tenth of a mile neither misses a reappearance nor adds one" {
  set_time_limit(32m)
  tab = note_two()
  for chain in 400..=648 by 8 {
    ride_to(tab, chain)
    reload(tab)
  }

  expect diary_of(tab) == diary_if_sitting_back
}

type Break = no_break | reload | change_trains

fn take_break(tab: BrowserTab, kind: Break) {
  match kind {
    :no_break => {}
    :reload => reload(tab)
    :change_trains => for line in ["13", "22"] { change_to(tab, line) }
  }
}

// She notes all that she can see or glance at, and then makes each move. `r` rides 13 chains, `s`
// changes sides, `g` glances back down the line, and `|` is a break.
fn diary_after(moves: Str, kind: Break) -> List<Text> {
  tab = open_paused(browser: kind.name)
  glance(tab, () => for _ in 0..4 { tab.press("n") })
  for _ in 0..2 { tab.press("n") }
  for move in moves.chars {
    match move {
      'r' => ride_briskly(tab, 3s)
      's' => change_sides(tab)
      'g' => glance(tab, () => {})
      else => take_break(tab, kind)
    }
  }

  diary = diary_of(tab)
  tab.close()
  diary
}

fn ride_briskly(tab: BrowserTab, time: Duration) {
  tab.press("2")
  wait(time)
  tab.press("p")
}

fn change_sides(tab: BrowserTab) {
  tab.press("s")
  wait(500ms)
}

fn glance(tab: BrowserTab, meanwhile: fn()) {
  for _ in 0..5 { tab.press("left") }
  wait(1s)
  meanwhile()
  press_and_wait(tab, "0")
}

fn reappearances(diary: [Text]) -> Int { diary.count(line => line.contains("Seen again")) }

test "if she looks the same way, her diary is the same whatever breaks she takes" {
  set_time_limit(8m)

  // An absence may span a break, or be ended just before one by a glance while she's paused.
  (moves, count) = each(("sr|r|s", 1), ("rg|rg", 0), ("r|rg", 2))
  unbroken = diary_after(moves, :no_break)
  expect reappearances(unbroken) == count
  for kind in [Break.reload, :change_trains] { expect diary_after(moves, kind) == unbroken }
}

test "the quarter mile goes with the furthest place, and not with a tab that was left behind" {
  set_time_limit(4m)
  behind = note_two()
  ahead = open_paused()
  change_sides(ahead)
  ride_briskly(ahead, 3s)
  ride_briskly(ahead, 3s)
  ahead.close()

  // This tab had the castle in view only 13 chains before the place that's kept.
  ride_briskly(behind, 3s)
  reload(behind)
  expect reappearances(diary_of(behind)) == 1
}

test "two tabs that ride past one reappearance, a chain or two apart, record it once" {
  set_time_limit(4m)
  first = note_two()
  change_sides(first)
  ride_briskly(first, 3s)
  second = open_paused()
  for (tab, time) in [(first, 2s), (second, 2500ms)] {
    ride_briskly(tab, time)
    change_sides(tab)
  }

  expect reappearances(diary_of(first)) == 1
}
