import test_tabs { css, role, wait }
import ../paint/course
import ../rules/city { corner_named }
import ../visitor { adds_up, click_map, ledger, numbers, open_paused }

with test_tabs

test "a pluck sets the whole diary moving, and some of it lodges at the next corner" {
  set_time_limit(120s)
  tab = open_paused()
  tab.click("Read Carters' Lane")
  (size, before) = (numbers(tab, ".stripes .size").sum(), ledger(tab))
  tab.click("Pluck it out")
  expect ledger(tab) == [before[0] + size, before[1] - size, before[2], before[3]]
  expect adds_up(before)
  expect tab.is_visible("Out comes the toy cart's wheel")
  expect tab.has_text(role(:status), "That set {size.with_commas()} specks loose")
  expect tab.texts(css(".blockage small")) == ["nothing stuck yet"]

  wait(3s)
  tab.click("Pause")
  tab.click("Read Market Street")
  expect tab.is_visible("Clod of old silt")
  expect 0 < numbers(tab, ".stripes .size").sum() < size / 3
}

test "a double click plucks just one clog" {
  tab = open_paused()
  tab.click("Read Goat Lane")
  tab.double_click("Pluck it out")
  tab.click("All blockages")
  expect tab.count(css(".blockage")) == 5 and not tab.is_visible("Read Goat Lane")
}

test "the thing can be plucked from the map, but a clod can't be before it has formed" {
  corner = corner_named("Fish Lane")
  tab = open_paused()
  tab.click("Read Fish Lane")
  click_map(tab, course.snag_at(corner).middle(), shown: course.surroundings(corner))
  expect tab.is_visible("Out comes the clay die")
  tab.click("Read Ferry Street")
  expect tab.is_disabled("Pluck it out")
}

test "the count that's set loose includes specks that stuck since the figures last changed" {
  set_time_limit(120s)
  tab = open_paused()
  tab.click("Read Granary Street")
  size = numbers(tab, ".stripes .size").sum()
  tab.set_frame_rate(20)
  wait(300ms)
  tab.click("Play")
  wait(150ms)
  expect numbers(tab, ".stripes .size").sum() == size
  tab.click("Pluck it out")
  freed = tab.texts(css(".lede"))[0].words().list()[2].replace(",", "").to_int() else 0
  expect size < freed < size + 200
}
