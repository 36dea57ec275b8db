import test_tabs { css }
import ../rules/sweeping { Source }
import ../rules/town
import ../visitor { click_map, on_canvas, open_paused, settle }

with test_tabs

// Counts the specks one by one, without the census.
fn fates_of(is_wanted: fn(Source) -> Bool) -> Text {
  flow = town.at_opening().flow
  wanted = flow.sweepings.filter(sweeping => is_wanted(sweeping.source))
  (swept, moving) = (wanted.sum(one => one.size), wanted.sum(one => one.moving.size))
  stuck = flow.clogs.values()
    .sum(clog => clog.layers.count(layer => is_wanted(flow.sweepings[layer.sweeping].source)))
  "{moving.with_commas()} moving + {stuck.with_commas()} stuck + "
    + "{(swept - moving - stuck).with_commas()} washed out = {swept.with_commas()}"
}

test "a material leaves only its own specks bright, and a house narrows it" {
  set_time_limit(120s)
  tab = open_paused()
  tab.click("Bead dust")
  settle()
  expect tab.texts(css(".sifted span")) == [fates_of(source => source.material == :beads)]
  (x, y) = on_canvas(tab, 1000.0, 560.0)
  bright = List
    .filled_by(50, i => tab.color_at(css("#specks"), x + 4.0 * F64(i), y))
    .filter(color => color.a > 60)
  expect bright.size > 0 and bright.all(color => color.b > 2 * color.r)

  tab.click("Hearth ash")
  click_map(tab, city.houses[36].court.middle())
  expect tab.is_visible("Hearth ash from Peacock House")
    and tab.value("Filter by house") == "Peacock House"
  expect tab.texts(css(".sifted span"))
    == [fates_of(source => source.material == :ash and source.house == 36)]
  tab.click("Bead dust")
  expect tab.is_visible("There's none of that.")
  tab.click("Clear the filter")
  expect tab.count(css(".sifted")) == 0 and tab.value("Filter by house") == ""
}

test "a house is found by typing, and a name that's left half typed changes nothing" {
  tab = open_paused()
  tab.type("Filter by house", " OTTER")
  tab.press("enter")
  expect tab.is_visible("Everything from Otter House")
  tab.type("Filter by house", "Xyz")
  expect tab.is_visible("No house, trade or lane is called that.")
  tab.focus("Chaff")
  expect tab.value("Filter by house") == "Otter House"
  tab.type("Filter by house", "")
  expect tab.count(css(".sifted")) == 0
}

test "a filter lets go of a picked stripe, and dims the stripes that have none of it" {
  tab = open_paused()
  tab.click("Read Carters' Lane")
  tab.click(css(".stripes > li:first-child button"))
  tab.click("Hearth ash")
  expect tab.count(css(".picked")) == 0
  dimmed = tab.texts(css(".dimmed strong"))
  expect dimmed.size > 0 and not dimmed.any(title => title.contains("ash"))
}

test "typing a lane or a trade offers its houses, in order of name" {
  tab = open_paused()
  tab.type("Filter by house", "fish lane")
  expect tab.texts(css(".option")).map(words => Text(words.cut(' ').0))
    == ["Crane", "Dove", "Jar", "Loom", "Melon", "Oar", "Pipal", "Rhino"]
  tab.type("Filter by house", "bakers")
  expect tab.count(css(".option")) == 22
}
