import test_tabs { css, wait }
import ../rules/chores
import ../visitor { open_paused }

with test_tabs

test "a day's bar shows what was swept on it, and filters by that day" {
  tab = open_paused()
  expect tab.is_enabled("Day 13") and tab.is_disabled("Day 14") and tab.is_disabled("Later days")
  tab.click("Hearth ash")
  tab.click("Day 10")
  ash = chores.on_day(10)
    .filter(chore => chore.source.material == :ash)
    .sum(chore => chore.size)
    .with_commas()
  expect tab.attribute("Day 10", "data-tip") == "{ash} swept on day 10, the day after a feast"
  expect tab.is_visible("Hearth ash swept on day 10")
    and tab.texts(css(".sifted span"))[0].ends_with("= {ash}")

  // No day had more ash than that one.
  expect tab.attribute(css(".day[aria-pressed=true] .of-ash"), "style") == "height: 100%;"
  tab.click("Day 10")
  expect tab.texts(css(".sifted strong")) == ["Hearth ash"]
}

test "later days can be paged to once they've come, and a chosen day is brought back into view" {
  set_time_limit(120s)
  tab = open_paused()
  tab.click("Hurry")
  wait(6s)
  tab.click("Pause")
  tab.click("Later days")
  expect tab.is_enabled("Day 15") and tab.is_disabled("Day 16") and not tab.is_visible("Day 10")
  tab.click("Who swept up after the feast on day 9?")
  expect tab.attribute("Day 10", "aria-pressed") == "true" and tab.is_disabled("Earlier days")
}
