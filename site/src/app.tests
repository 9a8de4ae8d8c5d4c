import test_tabs { css, open_tab, wait }

with test_tabs

test "the window opens on land under a blue morning sky" {
  tab = open_tab("/")
  wait(100ms)
  sky = tab.color_at(css(".pane canvas"), 400.0, 90.0)
  expect sky.b > 170 and sky.b > sky.r
  ground = tab.color_at(css(".pane canvas"), 400.0, 520.0)
  expect ground.g > ground.b + 20
}
