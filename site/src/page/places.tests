// What a reload or a second tab does to her place on the line.
import test_tabs { css, wait }
import ./tabs { open_running }

with test_tabs

test "a reload keeps her place and her side" {
  set_time_limit(120s)
  tab = open_running()
  boarded = tab.texts(css(".progress"))
  tab.click("16×")
  wait(8s)
  tab.click("Pause")
  wait(3s)
  tab.click("Change sides")
  left_at = tab.texts(css(".progress"))
  tab.reload()
  expect tab.texts(css(".progress")) == left_at and left_at != boarded
}

test "her place is kept as she rides, though she never pauses" {
  tab = open_running()
  tab.click("16×")
  wait(6s)
  tab.reload()
  expect tab.texts(css(".milepost strong")) == ["6"]
}

test "a glance at a tab that was left behind doesn't undo the miles ridden in another" {
  set_time_limit(120s)
  forgotten = open_running()
  forgotten.hide()
  ridden = open_running()
  ridden.click("16×")
  wait(6s)
  expect ridden.texts(css(".milepost strong")) == ["6"]
  ridden.close()
  forgotten.show()
  wait(5s)
  forgotten.close()
  expect open_running().texts(css(".milepost strong")) == ["6"]
}
