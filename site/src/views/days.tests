import test_tabs { BrowserTab, css, wait }
import ../rules/chores
import ../visitor { open_paused, run_for, settle }

with test_tabs

test "a day's bar shows what was swept on it, and filters by that day" {
  tab = open_paused()
  expect tab.is_enabled("Day 13") and tab.is_disabled("Day 14") and tab.is_disabled("Later days")
  tab.click("Hearth ash")
  tab.click("Day 10")
  ash = chores.on_day(10)
    .filter(chore => chore.source.material == :ash)
    .sum(chore => chore.size)
    .with_commas()
  expect tab.attribute("Day 10", "data-tip") == "{ash} swept on day 10, the day after a feast"
  expect tab.is_visible("Hearth ash swept on day 10")
    and tab.texts(css(".sifted span"))[0].ends_with("= {ash}")

  // No day had more ash than that one.
  expect tab.attribute(css(".day[aria-pressed=true] .of-ash"), "style") == "height: 100%;"
  tab.click("Day 10")
  expect tab.texts(css(".sifted strong")) == ["Hearth ash"]
}

test "later days can be paged to once they've come, and a chosen day is brought back into view" {
  set_time_limit(120s)
  tab = open_paused()
  tab.click("Hurry")
  wait(33s)
  tab.click("Pause")
  settle()
  tab.click("Earlier days")
  expect tab.is_visible("Day 10")
  tab.click("Later days")
  expect tab.is_enabled("Day 24") and tab.is_disabled("Later days") and not tab.is_visible("Day 10")
  tab.click("Who swept up after the feast on day 9?")
  expect tab.attribute("Day 10", "aria-pressed") == "true" and tab.is_disabled("Earlier days")
}

fn first_shown(tab: BrowserTab) -> Text {
  settle()
  tab.texts(css(".date"))[0]
}

test "the bars follow today, and do again once the visitor has paged forward to it" {
  set_time_limit(240s)
  tab = open_paused()
  run_for(tab, 24s)
  expect first_shown(tab) == "2"
  for arrow in ["Earlier days", "Later days"] { tab.tap(arrow) }
  run_for(tab, 28 * 12s)
  expect tab.is_visible("Day 43, morning") and first_shown(tab) == "30" and tab.is_enabled("Day 43")
}

test "the bars wait for the pointer, the focus or a chosen day, and then catch up" {
  set_time_limit(120s)
  tab = open_paused()
  hold = each("pointer", "focus", "day")
  if hold == "day" { tab.click("Day 3") }
  tab.click("Hurry")
  if hold == "pointer" { tab.hover("Day 3") }
  if hold == "focus" { tab.focus("Day 3") }
  wait(6s)
  if hold == "focus" { tab.press("tab") }
  expect first_shown(tab) == "1" and tab.has_text(css(".clock"), "Day 15, ")
  tab.click(if hold == "day" { "Clear the filter" } else { "Pause" })
  expect first_shown(tab) == "2"
}

test "the bars stay where the visitor has paged back to" {
  set_time_limit(240s)
  tab = open_paused()
  run_for(tab, 24s)
  tab.click("Earlier days")
  run_for(tab, 14 * 12s)
  expect tab.is_visible("Day 29, morning") and first_shown(tab) == "1"
}
