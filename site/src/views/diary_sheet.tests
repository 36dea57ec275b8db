import test_tabs { css }
import ../rules/calendar
import ../rules/city { city, corner_named }
import ../rules/sweeping { Material }
import ../rules/town
import ../visitor { click_map, numbers, open_paused, pluck, run_for, settle }

with test_tabs

test "the diary's rows tell what's really in the clog, from the bottom up" {
  flow = town.at_opening().flow
  clog = flow.clogs.get(corner_named("Carters' Lane").junction) else panic("no clog")
  tab = open_paused()
  tab.click("Read Carters' Lane")
  settle()
  sizes = numbers(tab, ".stripes .size")
  expect sizes.sum() == clog.layers.size
  expect tab.is_visible(
    "{clog.layers.size.with_commas()} specks in {sizes.size} stripes, newest on top."
  )
  expect tab.is_visible("Toy cart's wheel")
  expect tab.texts(css(".mark"))[..4] == ["Day 7", "Day 8", "Day 9", "Day 10"]

  (titles, names, times) =
    (tab.texts(css(".stripes strong")), tab.texts(css(".who")), tab.texts(css(".when")))
  for i, size in sizes {
    layers = clog.layers[sizes[..i].sum()..][..size]
    sources = layers.map(layer => flow.sweepings[layer.sweeping].source)
    material = Material.all.first_where(material => titles[i].starts_with(material.label))
    house = city.houses.find_where(house => names[i].starts_with(house.name))
    expect times[i] == calendar.describe(layers[0].arrived)
    is_marked = tab.count(css(".stripes > li:nth-child({i + 1}) em")) == 1
    expect is_marked == (2 * sources.count(source => source.is_after_feast) > size)
    for other in sources {
      expect sources.count(source => source.material == material)
        >= sources.count(source => source.material == other.material)
      expect sources.count(source => source.house == house)
        >= sources.count(source => source.house == other.house)
    }
  }

  tab.click("All blockages")
  settle()
  expect tab.is_visible("Read Carters' Lane") and tab.is_disabled("Zoom out")
}

test "an old diary reads as its clog did, by keyboard too, and is marked as old" {
  set_time_limit(120s)
  tab = open_paused()
  tab.click("Read Carters' Lane")
  tab.press("j")
  as_it_was = tab.texts(css(".summary, .entry, .shares"))
  expect not tab.is_visible("Old diary")
  pluck(tab, "Carters' Lane")
  run_for(tab, 8s)
  tab.press_in("Read its old diary", "enter")
  expect tab.is_visible("Old diary") and tab.is_visible("Plucked on day 13, morning")
  expect not tab.is_visible("Pluck it out")

  for key in ["j", "j", "k"] { tab.press(key) }
  expect tab.texts(css(".summary, .entry, .shares")) == as_it_was
  tab.press_in(css(".picked .entry"), "escape")
  expect tab.count(css(".picked")) == 0 and tab.is_visible("Old diary")
  tab.press("escape")
  expect tab.is_visible("Old diaries")
}
