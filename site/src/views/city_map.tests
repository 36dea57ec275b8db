import test_tabs { BrowserTab, TestColor, css, wait }
import ../paint/course
import ../rules/city { city, corner_named }
import ../rules/sweeping { Material }
import ../rules/town
import ../visitor { click_map, numbers, on_canvas, open_paused, pinch, settle }

with test_tabs

test "a click opens a clog, another picks the stripe under it, and one on the street lets that go" {
  corner = corner_named("Carters' Lane")
  tab = open_paused()
  click_map(tab, course.area_of(corner, 2000, 2001).middle())
  sizes = numbers(tab, ".stripes .size")
  expect tab.is_visible("Toy cart's wheel") and tab.count(css(".picked")) == 0

  third = course.area_of(corner, sizes[..2].sum(), sizes[..3].sum())
  click_map(tab, third.middle(), shown: course.surroundings(corner))
  expect tab.count(css(".picked:nth-child(3)")) == 1
  expect tab.texts(css(".tag.stripe"))[0] == "{sizes[2]} specks"

  tab.press_in(css("#specks"), "0")
  click_map(tab, Point(640.0, 560.0))
  expect tab.is_visible("Toy cart's wheel") and tab.count(css(".picked")) == 0
}

test "on a phone, a stripe of a street's open clog can be picked on the map" {
  corner = corner_named("Granary Street")
  tab = open_paused(width: 375, height: 600)
  tab.click("Read Granary Street")
  click_map(tab, course.area_of(corner, 3900, 3901).middle(), shown: course.surroundings(corner))
  expect tab.count(css(".picked")) == 1
}

test "a finger's tap picks a house, and a drag that ends on one doesn't" {
  court = city.houses[36].court.middle()
  tab = open_paused()
  (x, y) = on_canvas(tab, court.x, court.y)
  tab.point_at(css("#specks"), x, y)
  tab.pointer_down()
  tab.point_at(css("#specks"), x + 30.0, y)
  tab.pointer_up()
  settle()
  expect tab.count(css(".sifted")) == 0
  tab.finger_down(css("#specks"), x + 30.0, y)
  tab.finger_up()
  expect tab.is_visible("Everything from Peacock House")
}

test "a double click on a clog's pin opens it, and doesn't filter by the house behind it" {
  tab = open_paused()
  tab.set_frame_rate(60)
  wait(300ms)
  tab.double_click(css(".pin button", text: "Carters' Lane"))
  expect tab.is_visible("Toy cart's wheel") and tab.count(css(".sifted")) == 0
}

test "a double click on the thing under a closed clog opens it, and doesn't pluck it" {
  snag = course.snag_at(corner_named("Carters' Lane")).middle()
  tab = open_paused()
  (x, y) = on_canvas(tab, snag.x, snag.y)
  pinch(tab, x, y, 20.0, 100.0)
  settle()
  tab.point_at(css("#specks"), x, y)
  tab.double_click(css("#specks"))
  expect tab.texts(css(".panel h2")) == ["Carters' Lane"]
}

test "a double click does just what one click does, on any pin, clog or house" {
  set_time_limit(240s)
  tab = open_paused()
  tab.set_frame_rate(60)
  map = tab.bounding_box(css(".map"))
  pins =
    tab.bounding_boxes(css(".pin button")).map(pin => (pin.x - map.x + 20.0, pin.y - map.y + 8.0))
  places = town.at_opening().flow.clogs.map((_, clog) => course.snag_at(clog.corner).middle())
    + List.filled_by(3, i => city.houses[30 * i].court.middle())
  for (x, y) in pins + places.map(place => on_canvas(tab, place.x, place.y)) {
    once = screen_after(tab, x, y, () => {
      tab.pointer_down()
      tab.pointer_up()
    })

    expect screen_after(tab, x, y, () => tab.double_click(css(".map"))) == once
  }
}

// Presses a point of the whole city, reads what that shows, and steps back out.
fn screen_after(tab: BrowserTab, x: F64, y: F64, press: fn()) -> Text {
  settle()
  tab.point_at(css(".map"), x, y)
  press()
  tab.hover(css("h1"))
  settle()
  screen = tab.texts(css(".map, .panel")).join("\n")

  // The first Escape may only close a tooltip.
  for _ in 0..2 { tab.press("escape") }
  screen
}

test "close up, each stripe of one material is painted in that material's color" {
  corner = corner_named("Scribes' Lane")
  flow = town.at_opening().flow
  clog = flow.clogs.get(corner.junction) else panic("no clog")
  materials = clog.layers.map(layer => flow.sweepings[layer.sweeping].source.material)
  tab = open_paused()
  tab.click("Read Scribes' Lane")
  settle()
  for material in Material.all {
    run = materials.chunks(120).list().find_where(chunk => chunk.all(one => one == material))
      else panic("there's no pure run of {material.name}")
    spot = course.area_of(corner, run * 120, run * 120 + 120).middle()
    (x, y) = on_canvas(tab, spot.x, spot.y, shown: course.surroundings(corner))
    color = tab.color_at(css("#specks"), x, y)
    expect color.a > 200 and looks_like(color) == material
  }
}

fn looks_like(color: TestColor) -> Material {
  if color.b > color.r + 60 { return :beads }
  if color.r < color.b + 60 { return :ash }
  if color.g > color.b + 60 { :chaff } else { :clay }
}
