import test_tabs { becomes_true, css, open_blank_tab, wait }
import ../helpers { at_chain, ridden_until }
import ../journey { Journey }
import ./tabs { open_at, open_running, start, view_of }

with test_tabs

test "at 50 miles an hour, a milepost comes every 72 seconds, and four times as soon at 4×" {
  set_time_limit(120s)
  tab = open_at(at_chain(1, 396.0), :right)
  expect tab.texts(css(".milepost strong")) == ["4"]
  wait(4s)
  expect tab.texts(css(".milepost strong")) == ["5"]
  tab.click("4×")
  wait(17s)
  expect tab.texts(css(".milepost strong")) == ["5"]
  wait(2s)
  expect tab.texts(css(".milepost strong")) == ["6"]
}

test "the train counts down to its stop, stands there, and goes on to the next" {
  journey = ridden_until(Journey(1), it => it.stop().chain - it.chain() == 65)
  (name, next) = (journey.stop().name, journey.route.stop(journey.train.town + 1).name)
  tab = open_at(journey, :right)
  expect tab.is_visible("{name} in 0.8 miles")
  tab.click("16×")
  expect becomes_true(6s, () => tab.is_visible("Standing at {name}"))
  wait(2s)
  expect tab.has_text(css(".next-stop"), "{next} in ")
}

test "a pause holds the view still, and pressing it again goes on at the same speed" {
  tab = open_running()
  tab.click("4×")
  tab.click("Pause")
  still = view_of(tab)
  expect view_of(tab) == still and tab.attribute("4×", "aria-pressed") == "false"
  tab.press("p")
  expect view_of(tab) != still and tab.attribute("4×", "aria-pressed") == "true"
}

test "the other side has another view, and changing back restores the first" {
  tab = open_at(Journey(1), :right)
  tab.click("Pause")
  first = view_of(tab)
  tab.click("Change sides")
  expect view_of(tab) != first and tab.has_text(css(".time"), "left window")
  tab.press("s")
  expect view_of(tab) == first and tab.has_text(css(".time"), "right window")
}

test "the train waits while its tab is hidden" {
  tab = open_running()
  before = tab.texts(css(".milepost, .time"))
  tab.hide()
  wait(10m)
  tab.show()
  wait(1s)
  expect tab.texts(css(".milepost, .time")) == before
}

test "someone who asks for less motion boards a train that's paused" {
  tab = open_blank_tab()
  tab.set_reduced_motion(true)
  expect start(tab).attribute("Pause", "aria-pressed") == "true"
}
