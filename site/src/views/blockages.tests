import test_tabs { css }
import ../rules/sweeping { Material }
import ../rules/town
import ../visitor { ledger, open_paused, pluck, run_for, settle }

with test_tabs

test "every clog is listed with its size and its age, and has a pin that zooms in on it" {
  flow = town.at_opening().flow
  tab = open_paused()
  names = flow.clogs.values().map(clog => clog.corner.name)
  expect names.size == 6
  expect tab.has_text(css(".lede"), "only a share") and tab.has_text(css(".lede"), "nothing once")
  expect tab.texts(css(".blockages strong")) == names and tab.texts(css(".pin button")) == names
  expect tab.texts(css(".blockages small")) == flow.clogs.values().map(clog => {
    "{clog.layers.size.with_commas()} stuck since day {clog.layers[0].arrived / 12_000 + 1}"
  })

  tab.click(css(".pin button", text: "Carters' Lane"))
  settle()
  expect tab.is_enabled("Zoom out") and tab.texts(css(".pin button")) == ["Pluck"]
}

test "a clog's small copy has the same stripes as its diary" {
  tab = open_paused()
  core = ".blockages li:nth-child(2) i"
  classes = List.filled_by(
    tab.count(css(core)),
    i => tab.attribute(css("{core}:nth-child({i + 1})"), "class") else "",
  )
  tab.click("Read Goat Lane")
  titles = tab.texts(css(".stripes strong"))
  expect titles.size == classes.size
  for i, title in titles {
    expect Material.all.any(
      material => title.starts_with(material.label) and classes[i].contains("of-{material.name}")
    )
  }
}

test "each pluck that frees any specks is listed under the old diaries, latest first" {
  set_time_limit(120s)
  tab = open_paused()
  expect tab.is_visible("Each diary that you pluck is kept here.")
  for _ in 0..2 {
    pluck(tab, "Carters' Lane")
    tab.click("Toy cart's wheel")
    expect tab.count(css(".old-diary")) == 1
    tab.click("Drop it in Carters' Lane")
  }

  run_for(tab, 24s)
  pluck(tab, "Carters' Lane")
  tab.click("All blockages")
  expect tab.texts(css(".old-diary")) == [
    "Carters' Lane 1,806 specks Toy cart's wheel Plucked on day 15, morning",
    "Carters' Lane 7,048 specks Toy cart's wheel Plucked on day 13, morning",
  ]
  expect tab.count(css(".old-diaries li:last-child i")) == 24

  tab.press_in("2 old diaries", "enter")
  for key in ["tab", "enter"] { tab.press(key) }
  expect tab.texts(css(".summary")) == ["7,048 specks in 24 stripes, newest on top."]
}

test "while a filter is on, each blockage and old diary says how many specks match, even none" {
  tab = open_paused()
  for step in ["Day 10", "Blockages"] { tab.click(step) }
  expect tab.texts(css(".blockage strong"))
    == ["Scribes' Lane", "Goat Lane", "Fish Lane", "Carters' Lane", "Granary Street", "Smoke Lane"]
  expect tab.texts(css(".matches")) == ["0", "0", "1,031", "1,553", "2,071", "1,618"].map(
    count => "{count} specks match the filter"
  )

  for name in ["Goat Lane", "Fish Lane"] { pluck(tab, name) }
  tab.click("All blockages")
  expect tab.texts(css(".old-diary .matches"))
    == ["1,031 specks match the filter", "0 specks match the filter"]
  tab.click("Clear the filter")
  expect tab.count(css(".matches")) == 0
}

test "once every clog is plucked, the drains are running clear and nothing is stuck" {
  set_time_limit(120s)
  tab = open_paused()
  for name in tab.texts(css(".blockages strong")) { pluck(tab, name) }
  tab.click("All blockages")
  expect tab.is_visible("Every drain is running clear.")
  expect tab.count(css(".old-diary")) == 6 and tab.count(css(".finds button")) == 6
  expect ledger(tab) == [143_815, 0, 179_161, 322_976]
}
