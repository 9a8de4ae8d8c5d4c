import test_tabs { css, open_tab, wait }
import ./helpers { at_hour, open_at }
import ./journey { Journey }

with test_tabs

test "the window opens on land under a blue morning sky" {
  tab = open_tab("/")
  wait(100ms)
  sky = tab.color_at(css(".pane canvas"), 400.0, 90.0)
  expect sky.b > 170 and sky.b > sky.r
  ground = tab.color_at(css(".pane canvas"), 400.0, 520.0)
  expect ground.g > ground.b + 20
}

test "a journey that was left at midnight opens at midnight" {
  tab = open_at(at_hour(Journey(1), 24.0), :right)
  expect tab.color_at(css(".pane canvas"), 400.0, 90.0).b < 90
}
