import test_tabs { BrowserTab, css }
import ../rules/city { bounds, corner_named }
import ../rules/town
import ../visitor {
  click_map, ground_at, numbers, on_canvas, open_paused, pluck, rake, run_for, settle, water,
}

with test_tabs

test "a picked stripe names its true sources, and only it and their routes stay bright" {
  set_time_limit(120s)
  flow = town.at_opening().flow
  clog = flow.clogs.get(corner_named("Carters' Lane").junction) else panic("no clog")
  tab = open_paused()
  tab.click("Read Carters' Lane")
  sizes = numbers(tab, ".stripes .size")
  (from, to) = (sizes[..3].sum(), sizes[..4].sum())
  tab.click(css(".stripes > li:nth-child(4) button"))
  settle()

  var expected = List<Text>()
  for id, sweeping in flow.sweepings {
    count = clog.layers[from..to].count(layer => layer.sweeping == id)
    if count > 0 {
      expected.push(
        "{city.houses[sweeping.source.house].name}, swept on day {sweeping.source.day}: {count}"
      )
    }
  }

  (sources, counts) = (tab.texts(css(".shares .source")), numbers(tab, ".shares .count"))
  expect List.filled_by(counts.size, i => "{sources[i]}: {counts[i]}").sorted() == expected.sorted()
  expect tab.texts(css(".house span"))[0] == sources[0].cut(',').0

  tab.press_in(css("#specks"), "0")
  settle()
  inside = course.area_of(clog.corner, from, to).middle()
  (x, y) = on_canvas(tab, inside.x, inside.y)
  expect tab.color_at(css("#specks"), x, y).a == 255
    and tab.color_at(css("#specks"), x + 6.0, y).a < 60
  for house in city.houses.filter(house => house.lane == "Carters' Lane") {
    (court_x, court_y) = on_canvas(tab, house.court.middle().x, house.court.middle().y)
    has_trail = List
      .filled_by(18, i => (F64(i % 9 - 4), F64(i / 9 * 3)))
      .any(step => tab.color_at(css("#specks"), court_x + step.0, court_y + step.1).a > 40)
    expect has_trail == sources.any(source => source.starts_with(house.name))
  }

  (main_x, main_y) = on_canvas(tab, 640.0, 560.0)
  expect ground_at(tab, x - 40.0, y) == water and ground_at(tab, main_x, main_y) != water

  tab.click(css(".picked .entry"))
  tab.press_in(css("#specks"), "0")
  settle()
  expect tab.count(css(".shares")) == 0 and ground_at(tab, main_x, main_y) == water
}

// Whether anything is bright on a line across the middle of this area. A lit speck's opacity is
// over 200, and a faded one's comes to about 60 where it lies on both mud and a clod.
fn is_bright(tab: BrowserTab, area: Area, shown: Area) -> Bool {
  settle()
  List.filled_by(9, i => area.spot(0.5, F64(i + 1) / 10.0)).any(spot => {
    (x, y) = on_canvas(tab, spot.x, spot.y, shown: shown)
    tab.color_at(css("#specks"), x, y).a > 150
  })
}

test "a pluck lights just its diary on the way to the river, and its routes outlast its specks" {
  set_time_limit(240s)
  (lane, street) = (corner_named("Fish Lane"), corner_named("Ferry Street"))
  (way, clod) = (course.way_to_river(lane), course.area_of(street, 0, 2000))
  traffic = Area(Point(1330.0, 540.0), Point(1340.0, 580.0))
  tab = open_paused()
  expect is_bright(tab, traffic, bounds)
  pluck(tab, "Fish Lane")
  expect is_bright(tab, course.area_of(lane, 0, 8000), way) and not is_bright(tab, traffic, way)
  run_for(tab, 32s)
  tab.click("Read its old diary")
  expect is_bright(tab, clod, way) and not is_bright(tab, traffic, way)
  tab.click("Day 13")
  expect not is_bright(tab, clod, way) and tab.is_visible("in the whole city")
  tab.click("Clear the filter")

  for name in ["Ferry Street", "Great Drain"] {
    pluck(tab, name)
    run_for(tab, 20s)
  }

  tab.click("All blockages")
  tab.click(css(".old-diary", showing: "Fish Lane"))
  expect tab.texts(css(".where-now p")) == ["0 moving, 0 stuck, 8,208 washed out"]
  mouth = course.area_of(lane, 100, 101)
  expect not is_bright(tab, mouth, way)
  tab.press("j")
  tab.press_in(css("#specks"), "0")

  // The routes are dashed, so they're looked for in two places.
  expect is_bright(tab, mouth, bounds) or is_bright(tab, mouth.moved(-5.0, 0.0), bounds)
  expect tab.count(css(".tag.house")) > 0 and tab.count(css(".tag.stripe")) == 0
}

test "a new clog at an old diary's corner can't be plucked from the old diary" {
  corner = corner_named("Fish Lane")
  tab = open_paused()
  pluck(tab, "Fish Lane")
  for step in ["Clay die", "Drop it in Fish Lane", "All blockages"] { tab.click(step) }
  tab.click(css(".old-diary"))
  settle()
  expect not tab.texts(css(".pin")).has("Pluck")
  click_map(tab, course.snag_at(corner).middle(), shown: course.way_to_river(corner))
  settle()
  expect tab.is_visible("Nothing has stuck here yet.") and tab.texts(css(".pin")).has("Pluck")
}

test "an old stripe's corners are tagged with its own counts, whatever the filter, even on a phone" {
  set_time_limit(240s)
  tab = open_paused(width: 360, height: 640)
  pluck(tab, "Carters' Lane")
  run_for(tab, 20s)
  tab.click("Read Market Street")
  rake(tab)
  run_for(tab, 30s)
  for step in [css(".where-before button"), css("button", text: "Bead dust")] { tab.click(step) }
  settle()
  expect tab.count(css(".lodged")) == 0
  for key in ["j", "j"] { tab.press(key) }
  settle()
  expect tab.texts(css(".picked .where-now li")) == ["16 at Market Street", "38 at Great Drain"]
  expect tab.texts(css(".lodged > *")) == ["Market Street", "16", "Great Drain", "38"]

  // No tag covers another, or is cut off.
  boxes = tab.bounding_boxes(css(".tag")).map(box => {
    Area(Point(box.x, box.y), Point(box.x + box.width, box.y + box.height))
  })

  expect boxes.size > 2 and boxes.all(box => 0.0 <= box.left and box.right <= 360.0)
  expect boxes.all(box => boxes.count(other => other.overlaps(box)) == 1)

  tab.tap(css(".lodged", showing: "Great Drain"))
  expect tab.texts(css(".panel h2")) == ["Great Drain"] and tab.count(css(".lodged")) == 0
}
