import test_tabs { css }
import ../rules/city { corner_named }
import ../rules/town
import ../visitor { ground_at, numbers, on_canvas, open_paused, settle, water }

with test_tabs

test "a picked stripe names its true sources, and only it and their routes stay bright" {
  set_time_limit(120s)
  flow = town.at_opening().flow
  clog = flow.clogs.get(corner_named("Carters' Lane").junction) else panic("no clog")
  tab = open_paused()
  tab.click("Read Carters' Lane")
  sizes = numbers(tab, ".stripes .size")
  (from, to) = (sizes[..3].sum(), sizes[..4].sum())
  tab.click(css(".stripes > li:nth-child(4) button"))
  settle()

  var expected = List<Text>()
  for id, sweeping in flow.sweepings {
    count = clog.layers[from..to].count(layer => layer.sweeping == id)
    if count > 0 {
      expected.push(
        "{city.houses[sweeping.source.house].name}, swept on day {sweeping.source.day}: {count}"
      )
    }
  }

  (sources, counts) = (tab.texts(css(".shares .source")), numbers(tab, ".shares .count"))
  expect List.filled_by(counts.size, i => "{sources[i]}: {counts[i]}").sorted() == expected.sorted()
  expect tab.texts(css(".house span"))[0] == sources[0].cut(',').0

  tab.press_in(css("#specks"), "0")
  settle()
  inside = course.area_of(clog.corner, from, to).middle()
  (x, y) = on_canvas(tab, inside.x, inside.y)
  expect tab.color_at(css("#specks"), x, y).a == 255
    and tab.color_at(css("#specks"), x + 6.0, y).a < 60
  for house in city.houses.filter(house => house.lane == "Carters' Lane") {
    (court_x, court_y) = on_canvas(tab, house.court.middle().x, house.court.middle().y)
    has_trail = List
      .filled_by(18, i => (F64(i % 9 - 4), F64(i / 9 * 3)))
      .any(step => tab.color_at(css("#specks"), court_x + step.0, court_y + step.1).a > 40)
    expect has_trail == sources.any(source => source.starts_with(house.name))
  }

  (main_x, main_y) = on_canvas(tab, 640.0, 560.0)
  expect ground_at(tab, x - 40.0, y) == water and ground_at(tab, main_x, main_y) != water

  tab.click(css(".picked button"))
  tab.press_in(css("#specks"), "0")
  settle()
  expect tab.count(css(".shares")) == 0 and ground_at(tab, main_x, main_y) == water
}
