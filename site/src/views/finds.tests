import test_tabs { BrowserTab, css, role }
import ../visitor { open_paused, pluck, rake_top, run_for, settle }

with test_tabs

test "a find can be taken up, put back, and dropped at a clear corner" {
  wheel = role(:button, "Toy cart's wheel")
  tab = open_paused()
  tab.click("Read Carters' Lane")
  tab.click("Pluck it out")
  tab.click("Pause")
  expect tab.bounding_box(css(".finds svg")).width > 20.0
  tab.click(wheel)
  settle()

  // Of the 18 corners, five have clogs. The one that's waiting for its clod is still clear.
  expect tab.count(css(".drop")) == 13 and not tab.is_visible("Drop it in Fish Lane")
  tab.click(wheel)
  expect tab.count(css(".drop")) == 0

  tab.click(wheel)
  tab.click("Drop it in Salt Lane")
  expect tab.texts(css(".panel h2")) == ["Salt Lane"]
    and tab.is_visible("Nothing has stuck here yet.")
  tab.click("All blockages")
  expect tab.is_visible("Read Salt Lane") and tab.count(css(".finds button")) == 0
}

test "the filter's card keeps clear of the drop pins, or lies under them on a small screen" {
  width = each(1280, 1000, 375)
  tab = open_paused(width: width)
  pluck(tab, "Smoke Lane")
  for step in ["Chaff", "Bird whistle"] { tab.click(step) }
  settle()
  if width == 1280 {
    card = tab.bounding_box(css(".sifted"))
    expect not tab.bounding_boxes(css(".drop")).any(pin => pin.overlaps(card))
  }

  tab.click("Drop it in Smoke Lane")
  expect tab.texts(css(".panel h2")) == ["Smoke Lane"]
}

// A raked stripe is bound for the Great Drain, until the die catches it at Market Street after all.
fn after_a_false_alarm() -> BrowserTab {
  tab = open_paused()
  pluck(tab, "Fish Lane")
  run_for(tab, 1s)
  for step in ["Clay die", "Drop it in Market Street"] { tab.click(step) }
  rake_top(tab, "Carters' Lane")
  pluck(tab, "Market Street")
  for step in ["Clay die", "Drop it in Market Street"] { tab.click(step) }
  run_for(tab, 60s)
  tab
}

test "a clod isn't put down to a rake whose specks never came" {
  set_time_limit(240s)
  tab = after_a_false_alarm()
  pluck(tab, "Granary Street")
  run_for(tab, 60s)
  tab.click("Read Great Drain")
  expect tab.texts(css(".where-before li"))
    == ["3,405 in the Granary Street diary Plucked on day 18, morning", "None came fresh"]
  expect tab.has_text(css(".panel footer"), "It broke away when the chert weight came out.")
}

test "a corner takes a find when the specks that were bound for it never came" {
  set_time_limit(240s)
  tab = after_a_false_alarm()
  pluck(tab, "Goat Lane")
  tab.click("Shell bangle")
  expect not tab.is_visible("Read Great Drain") and tab.is_visible("Drop it in Great Drain")
  tab.click("Drop it in Great Drain")
  expect tab.texts(css(".panel :is(h2, footer h3)")) == ["Great Drain", "Shell bangle"]
}

test "a corner takes a find while caked specks are on their way, and they lodge on it" {
  set_time_limit(240s)
  tab = open_paused()
  pluck(tab, "Fish Lane")
  tab.click("Clay die")
  settle()
  expect tab.count(css(".drop")) == 13
  tab.click("Drop it in Ferry Street")
  run_for(tab, 60s)
  expect tab.texts(css(".panel :is(h2, footer h3)")) == ["Ferry Street", "Clay die"]
  (count, diary) = tab.texts(css(".where-before button"))[0].replace(",", "").cut(' ')
  expect diary == "in the Fish Lane diary" and (count.to_int() else 0) >= 2700
}
