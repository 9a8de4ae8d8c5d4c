// Where the diary says that a landmark is, and following it.
import test_tabs { BrowserTab, css, wait }
import ../helpers { note_two, ride_to, saved_chain }

with test_tabs

// Rides most of the way at 16×, for a test that doesn't care what she sees meanwhile.
fn hurry_to(tab: BrowserTab, chain: Int) {
  while saved_chain(tab) < chain - 12 {
    tab.press("3")
    wait(500ms * max(1, (chain - saved_chain(tab) - 12) / 9))
    tab.press("p")
  }

  ride_to(tab, chain)
}

test "each entry says where its landmark is now, whether or not she can see it" {
  set_time_limit(4m)
  tab = note_two()
  tab.press("d")
  expect tab.texts(css(".now"))[1] == "Now 1.1 miles off to the left"
  hurry_to(tab, 600)
  expect tab.texts(css(".now"))
    == ["Now 4.0 miles off to the left", "Now 2.3 miles behind, to the left"]
  hurry_to(tab, 800)
  expect tab.texts(css(".now"))
    == ["Now 2.1 miles ahead, to the right", "Now 2.5 miles off to the left"]
}
