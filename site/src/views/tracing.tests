import test_tabs { BrowserTab, css }
import ../visitor { adds_up, ledger, open_paused, pluck, run_for, where_now }

with test_tabs

test "the news of a pluck counts its diary at once, keeps up, and follows the filter" {
  set_time_limit(120s)
  tab = open_paused()
  pluck(tab, "Granary Street")
  expect where_now(tab) == ["7,100 moving, 0 stuck, 0 washed out"]
  run_for(tab, 60s)
  expect where_now(tab) == ["0 moving, 2,367 stuck, 4,733 washed out", "2,367 at Great Drain"]
  tab.click("Day 10")
  expect where_now(tab)[0] == "Everything swept on day 10: 2,071 specks"
}

test "an old diary's figures are filtered, its stripe's are whole, and a corner opens its clog" {
  set_time_limit(120s)
  tab = open_paused()
  pluck(tab, "Carters' Lane")
  tab.click("Read its old diary")
  expect where_now(tab) == ["7,048 moving, 0 stuck, 0 washed out"]
  run_for(tab, 60s)
  counts = ledger(tab)
  ash = css(".entry", showing: "624")
  of_stripe: List<Text> = ["0 moving, 208 stuck, 416 washed out", "208 at Market Street"]
  tab.click(ash)
  expect where_now(tab)[..2]
    == ["0 moving, 2,350 stuck, 4,698 washed out", "2,350 at Market Street"]
  expect where_now(tab)[2..] == of_stripe

  tab.type("Filter by house", "Peacock")
  tab.press("enter")
  expect where_now(tab) == [
    "Everything from Peacock House: 1,324 specks",
    "0 moving, 450 stuck, 874 washed out",
    "450 at Market Street",
  ]
  expect tab.count(css(".picked")) == 0 and 0 < tab.count(css(".dimmed")) < 24

  tab.click("Day 10")
  tab.click(ash)
  expect where_now(tab)[..3] == [
    "Everything from Peacock House swept on day 10: 880 specks",
    "0 moving, 300 stuck, 580 washed out",
    "300 at Market Street",
  ]
  expect where_now(tab)[3..] == of_stripe

  tab.press_in("208 at Market Street", "enter")
  expect tab.texts(css(".panel h2")) == ["Market Street"] and tab.is_enabled("Pluck it out")
  expect where_now(tab) == [] and ledger(tab) == counts and adds_up(counts)
}

fn looking_back(tab: BrowserTab) -> List<Text> { tab.texts(css(".where-before li")) }

test "a clod, its stripe and its old diary say where their specks last lay, and open those" {
  set_time_limit(240s)
  tab = open_paused()
  for name in ["Carters' Lane", "Granary Street"] { pluck(tab, name) }
  run_for(tab, 60s)
  pluck(tab, "Market Street")
  run_for(tab, 60s)
  tab.click("784 at Great Drain")
  of_clod: List<Text> = [
    "2,367 in the Granary Street diary Plucked on day 13, morning",
    "784 in the Market Street diary Plucked on day 18, morning",
    "None came fresh",
  ]
  expect looking_back(tab) == of_clod

  tab.press("k")
  size = tab.texts(css(".picked .size"))[0]
  of_stripe: List<Text> = [
    "{size} in the Granary Street diary Plucked on day 13, morning",
    "None came fresh",
  ]
  expect looking_back(tab) == of_clod + of_stripe
  pluck(tab, "Great Drain")
  tab.click("Read its old diary")
  tab.press("k")
  expect looking_back(tab) == of_clod + of_stripe

  tab.press_in("784 in the Market Street diary", "enter")
  tab.press_in("2,350 in the Carters' Lane diary", "enter")
  expect tab.texts(css(".panel h2")) == ["Carters' Lane"] and looking_back(tab) == []
  expect where_now(tab) == ["784 moving, 0 stuck, 6,264 washed out"]
}

test "a clog says how much of it came fresh, if it holds any old silt" {
  set_time_limit(120s)
  tab = open_paused()
  pluck(tab, "Fish Lane")
  for step in ["Clay die", "Drop it in Market Street"] { tab.click(step) }
  pluck(tab, "Carters' Lane")
  tab.click("Read Market Street")
  expect looking_back(tab) == []
  run_for(tab, 60s)
  expect looking_back(tab)
    == ["3,900 in the Carters' Lane diary Plucked on day 13, morning", "6,314 came fresh"]
}

test "on a phone, old diaries can be followed both ways by touch, and leave room for stripes" {
  set_time_limit(120s)
  tab = open_paused(width: 360, height: 640)
  for name in ["Fish Lane", "Ferry Street"] {
    pluck(tab, name)
    run_for(tab, 20s)
  }

  tab.tap("Chaff")
  tab.tap("Read its old diary")
  tab.tap(css(".stripes > li:first-child .entry"))
  expect tab.bounding_box(css(".stripes")).height > 200.0
  expect not tab.overflows_horizontally(css("html, .stripes, .traces"))
  tab.tap(css(".picked .where-before button"))
  expect tab.texts(css(".panel h2")) == ["Fish Lane"]
  tab.tap(css(".where-now button"))
  expect tab.texts(css(".panel h2")) == ["Great Drain"]
}
