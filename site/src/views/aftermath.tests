import test_tabs { BrowserTab, css, role, wait }
import ../paint/course
import ../rules/city { corner_named }
import ../visitor {
  adds_up, click_map, ledger, numbers, open_clog, open_paused, pluck, run_for, settle, summary,
}

with test_tabs

test "a pluck sets the whole diary moving, and some of it lodges at the next corner" {
  set_time_limit(120s)
  tab = open_paused()
  tab.click("Read Carters' Lane")
  (size, before) = (numbers(tab, ".stripes .size").sum(), ledger(tab))
  tab.click("Pluck it out")
  expect ledger(tab) == [before[0] + size, before[1] - size, before[2], before[3]]
  expect adds_up(before)
  expect tab.is_visible("Out comes the toy cart's wheel")
  expect tab.has_text(role(:status), "That set {size.with_commas()} specks loose")
  expect tab.texts(css(".blockage small")) == ["nothing stuck yet"]

  wait(3s)
  tab.click("Pause")
  tab.click("Read Market Street")
  expect tab.is_visible("Clod of old silt")
  expect 0 < numbers(tab, ".stripes .size").sum() < size / 3
}

test "a double click plucks just one clog" {
  tab = open_paused()
  tab.click("Read Goat Lane")
  tab.double_click("Pluck it out")
  tab.click("All blockages")
  expect tab.count(css(".blockage")) == 5 and not tab.is_visible("Read Goat Lane")
}

test "the thing can be plucked from the map, but a clod can't be before it has formed" {
  corner = corner_named("Fish Lane")
  tab = open_paused()
  tab.click("Read Fish Lane")
  click_map(tab, course.snag_at(corner).middle(), shown: course.surroundings(corner))
  expect tab.is_visible("Out comes the clay die")
  tab.click("Read Ferry Street")
  expect tab.is_disabled("Pluck it out")
}

test "the count that's set loose includes specks that stuck since the figures last changed" {
  set_time_limit(120s)
  tab = open_paused()
  tab.click("Read Granary Street")
  size = numbers(tab, ".stripes .size").sum()
  tab.set_frame_rate(20)
  wait(300ms)
  tab.click("Play")
  wait(150ms)
  expect numbers(tab, ".stripes .size").sum() == size
  tab.click("Pluck it out")
  freed = tab.texts(css(".lede"))[0].words().list()[2].replace(",", "").to_int() else 0
  expect size < freed < size + 200
}

fn news(tab: BrowserTab) -> List<Text> { tab.texts(css(".sheet > h2:first-of-type, .lede")) }

test "a clod of a clod keeps the first thing's blame, and is bound for the river from the last corner" {
  set_time_limit(240s)
  tab = open_paused()
  for name in ["Carters' Lane", "Market Street"] {
    pluck(tab, name)
    run_for(tab, 60s)
  }

  open_clog(tab, "Great Drain")
  expect summary(tab) == "784 specks in 13 stripes, newest on top."
  expect tab.has_text(css(".panel footer"), "broke away when the toy cart's wheel came out")
  pluck(tab, "Great Drain")
  expect news(tab) == [
    "Out comes the clod of old silt",
    "That set 784 specks loose, oldest first. No corner below has room for them, so they're bound for the river.",
  ]
  expect tab.count(css(".finds button")) == 1 and tab.is_visible(role(:button, "Toy cart's wheel"))
}

test "a clod that has yet to form can be opened from the news, but isn't listed or on the map" {
  tab = open_paused()
  pluck(tab, "Fish Lane")
  tab.click("Read Ferry Street")
  expect summary(tab) == "Nothing has stuck here yet." and tab.is_visible("Clod of old silt")
  expect tab.is_visible("It has yet to form. Only old silt will cling to it.")
  settle()
  expect tab.is_disabled("Pluck it out") and not tab.texts(css(".pin")).has("Pluck")

  tab.click(role(:button, "All blockages"))
  settle()
  names: List<Text> = [
    "Carters' Lane", "Goat Lane", "Granary Street", "Scribes' Lane", "Smoke Lane",
  ]
  expect tab.texts(css(".blockages strong")).sorted() == names
  expect tab.texts(css(".pin button")).sorted() == names
}

test "a find that nothing has stuck to comes out again, and leaves no old diary" {
  tab = open_paused()
  pluck(tab, "Fish Lane")
  expect tab.is_visible("Read its old diary")
  for step in ["Clay die", "Drop it in Salt Lane"] { tab.click(step) }
  pluck(tab, "Salt Lane")
  expect news(tab) == ["Out comes the clay die", "Nothing had stuck to it yet."]
  expect not tab.is_visible("Read its old diary")
  tab.click(role(:button, "All blockages"))
  expect tab.count(css(".old-diary")) == 1 and tab.is_visible(role(:button, "Clay die"))
}
