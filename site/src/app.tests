import test_tabs { becomes_true, css, open_tab, wait }
import ./helpers { at_hour }
import ./journey { Journey }
import ./page/tabs { canvas, notice, open_at, open_running }

with test_tabs

test "the window opens on a castle and a far church, under a blue morning sky" {
  tab = open_tab("/")
  wait(100ms)
  expect tab.count(css(".marker[aria-label^='Castle']")) == 1
  expect tab.count(css(".marker[aria-label^='Town church']")) == 1
  sky = tab.color_at(canvas, 400.0, 90.0)
  expect sky.b > 170 and sky.b > sky.r
  ground = tab.color_at(canvas, 800.0, 530.0)
  expect ground.g > ground.b + 20
}

test "the first ride in README.md works as it's shown" {
  set_time_limit(4m)
  tab = open_running()
  wait(4s)
  tab.press("p")
  tab.click(css(".marker[aria-label^='Town church']"))
  expect tab.texts(notice) == ["St Giles’s, Ashstead is in your diary."]
  for control in ["Diary", "Follow St Giles’s, Ashstead", "16×"] { tab.click(control) }
  expect becomes_true(45s, () => tab.is_visible("Standing at Ashstead"))
  tab.press("p")
  expect tab.has_text(notice, "This is Ashstead.")
  expect ["Seen again", "Stopped at its station"].all(it => tab.has_text(css(".diary article"), it))
}

test "a journey that was left at midnight opens at midnight" {
  tab = open_at(at_hour(Journey(1), 24.0), :right)
  expect tab.color_at(canvas, 400.0, 90.0).b < 90
}

test "on a phone, every control is on the screen and the window is still in view beside the diary" {
  (width, height) = each((360, 740), (800, 380))
  tab = open_at(Journey(1), :left, is_paused: true)
  tab.resize(width, height)
  tab.click("Diary")
  expect not tab.overflows_horizontally(css("html"))
  for box in tab.bounding_boxes(css(".bar button")) {
    expect box.x + box.width <= F64(width) and box.y + box.height <= F64(height)
  }

  expect tab.bounding_box(css(".pane")).height > 200.0
}

test "the hint goes by itself" {
  tab = open_at(Journey(1), :left, is_paused: true)
  expect tab.is_visible(css(".hint"))
  wait(25s)
  expect not tab.is_visible(css(".hint"))
}

test "a passenger who presses things at random breaks nothing" {
  set_time_limit(3m)
  tab = open_at(Journey(22), :left)
  tab.run_random_steps(40)
  expect tab.count(css(".milepost")) == 1
}
