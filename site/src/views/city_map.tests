import test_tabs { css }
import ../paint/course
import ../rules/city { corner_named }
import ../visitor { click_map, numbers, open_paused }

with test_tabs

test "a click opens a clog, another picks the stripe under it, and one on the street lets that go" {
  corner = corner_named("Carters' Lane")
  tab = open_paused()
  click_map(tab, course.area_of(corner, 2000, 2001).middle())
  sizes = numbers(tab, ".stripes .size")
  expect tab.is_visible("Toy cart's wheel") and tab.count(css(".picked")) == 0

  third = course.area_of(corner, sizes[..2].sum(), sizes[..3].sum())
  click_map(tab, third.middle(), shown: course.surroundings(corner))
  expect tab.count(css(".picked:nth-child(3)")) == 1
  expect tab.texts(css(".tag.stripe"))[0] == "{sizes[2]} specks"

  tab.press_in(css("#specks"), "0")
  click_map(tab, Point(640.0, 560.0))
  expect tab.is_visible("Toy cart's wheel") and tab.count(css(".picked")) == 0
}
