import test_tabs { BrowserTab, css }
import ../visitor { ledger, open_paused, pluck, run_for }

with test_tabs

fn figures(tab: BrowserTab) -> List<Text> { tab.texts(css(".where-now :is(small, p, li)")) }

test "the news of a pluck counts its diary at once, keeps up, and follows the filter" {
  set_time_limit(120s)
  tab = open_paused()
  pluck(tab, "Granary Street")
  expect figures(tab) == ["7,100 moving, 0 stuck, 0 washed out"]
  run_for(tab, 60s)
  expect figures(tab) == ["0 moving, 2,367 stuck, 4,733 washed out", "2,367 at Great Drain"]
  tab.click("Day 10")
  expect figures(tab)[0] == "Everything swept on day 10: 2,071 specks"
}

test "an old diary's figures are filtered, its stripe's are whole, and a corner opens its clog" {
  set_time_limit(120s)
  tab = open_paused()
  pluck(tab, "Carters' Lane")
  tab.click("Read its old diary")
  expect figures(tab) == ["7,048 moving, 0 stuck, 0 washed out"]
  run_for(tab, 60s)
  counts = ledger(tab)
  ash = css(".entry", showing: "624")
  of_stripe: List<Text> = ["0 moving, 208 stuck, 416 washed out", "208 at Market Street"]
  tab.click(ash)
  expect figures(tab)[..2] == ["0 moving, 2,350 stuck, 4,698 washed out", "2,350 at Market Street"]
  expect figures(tab)[2..] == of_stripe

  tab.type("Filter by house", "Peacock")
  tab.press("enter")
  expect figures(tab) == [
    "Everything from Peacock House: 1,324 specks",
    "0 moving, 450 stuck, 874 washed out",
    "450 at Market Street",
  ]
  expect tab.count(css(".picked")) == 0 and 0 < tab.count(css(".dimmed")) < 24

  tab.click("Day 10")
  tab.click(ash)
  expect figures(tab)[..3] == [
    "Everything from Peacock House swept on day 10: 880 specks",
    "0 moving, 300 stuck, 580 washed out",
    "300 at Market Street",
  ]
  expect figures(tab)[3..] == of_stripe

  tab.press_in("208 at Market Street", "enter")
  expect tab.texts(css(".panel h2")) == ["Market Street"] and tab.is_enabled("Pluck it out")
  expect figures(tab) == [] and ledger(tab) == counts
}
