import test_tabs { css, open_tab, wait }
import ./rules/town
import ./visitor {
  adds_up, ground_at, ledger, on_canvas, open_paused, pluck, rake, run_for, settle, summary, water,
}

with test_tabs

test "the page draws the city, and says that it's invented" {
  tab = open_paused()
  expect tab.is_visible("An imagined Mohenjo-daro. The streets and households are invented.")
  (x, y) = on_canvas(tab, 640.0, 560.0)
  expect ground_at(tab, x, y) == water and ground_at(tab, x, y + 40.0) != water
}

test "the first visit in README.md goes as it says" {
  set_time_limit(120s)
  tab = open_paused()
  tab.click("Read Fish Lane")
  expect summary(tab) == "8,208 specks in 26 stripes, and packed full."
    and tab.is_visible("Clay die")
  tab.press("j")
  tab.click("Pluck it out")
  run_for(tab, 60s)
  tab.click("2,736 at Ferry Street")
  expect summary(tab).starts_with("2,736 specks") and tab.is_visible("Clod of old silt")
}

test "specks move along the Great Drain" {
  tab = open_tab("/")
  tab.set_frame_rate(4)
  settle()
  (x, y) = on_canvas(tab, 1150.0, 560.0)
  spots = List.filled_by(12, i => x + F64(i) * 3.0)
  before = spots.map(spot => tab.color_at(css("#specks"), spot, y))
  settle()
  expect before.any(color => color.a > 0)
  expect spots.map(spot => tab.color_at(css("#specks"), spot, y)) != before
}

test "the city follows a drag, and stays put once the touch is canceled" {
  tab = open_paused()
  (x, y) = on_canvas(tab, 640.0, 560.0)
  tab.finger_down(css("#specks"), x, y)
  tab.finger_move(css("#specks"), x, y + 40.0)
  tab.cancel_touch()
  tab.point_at(css("#specks"), x, y + 150.0)
  settle()
  expect ground_at(tab, x, y) != water and ground_at(tab, x, y + 40.0) == water
}

test "zooming in widens the Great Drain, and 0 shows the whole city again" {
  tab = open_paused()
  (x, y) = on_canvas(tab, 780.0, 560.0)
  expect tab.is_disabled("Zoom out")
  tab.click("Zoom in")
  tab.click("Zoom in")
  settle()
  expect ground_at(tab, x, y + 40.0) == water
  tab.press_in(css("#specks"), "0")
  settle()
  expect ground_at(tab, x, y + 40.0) != water and tab.is_disabled("Zoom out")
}

test "the ledger counts every speck, and stands still only while time does" {
  flow = town.at_opening().flow
  tab = open_paused()
  at_first = ledger(tab)
  expect at_first[0] == flow.sweepings.sum(sweeping => sweeping.moving.size)
  expect at_first[1] == flow.clogs.values().sum(clog => clog.layers.size)
  expect at_first[3] == flow.sweepings.sum(sweeping => sweeping.size)
  expect tab.is_visible("Day 13, morning")

  tab.click("Hurry")
  wait(3s)
  tab.click("Pause")
  a_day_on = ledger(tab)
  expect tab.is_visible("Day 14, morning") and a_day_on[2] > at_first[2]
  wait(2s)
  expect ledger(tab) == a_day_on and adds_up(at_first) and adds_up(a_day_on)
}

test "on a phone nothing spills sideways, and a clog can be read and plucked" {
  tab = open_paused(width: 360, height: 740)
  expect not tab.overflows_horizontally(css("html"))
  tab.click("Read Carters' Lane")
  tab.click("Pluck it out")
  expect tab.is_visible("Out comes the toy cart's wheel") and tab.bounding_box(css(".map")).y >= 0.0
  tab.click("Who swept")
  expect not tab.overflows_horizontally(css("html"))
}

test "clicking about at random breaks nothing, and the ledger still adds up" {
  set_time_limit(240s)
  tab = open_paused()
  tab.run_random_steps(30)
  expect adds_up(ledger(tab))
}

test "clicking about at random among old diaries breaks nothing" {
  set_time_limit(240s)
  tab = open_paused()
  for name in ["Fish Lane", "Ferry Street"] {
    pluck(tab, name)
    run_for(tab, 6s)
  }

  tab.click("Read its old diary")
  tab.run_random_steps(40)
  expect adds_up(ledger(tab))
}

test "clicking about at random in the middle of raking breaks nothing" {
  set_time_limit(240s)
  tab = open_paused()
  tab.click("Read Granary Street")
  rake(tab, stripe: 0)
  run_for(tab, 6s)
  rake(tab)
  run_for(tab, 6s)
  tab.press("j")
  tab.run_random_steps(40)
  expect adds_up(ledger(tab))
}
