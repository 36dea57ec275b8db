import test_tabs { TestColor, css, open_tab, wait }

with test_tabs

test "the page draws the city, and says that it's invented" {
  tab = open_tab("/")
  expect tab.is_visible("An imagined Mohenjo-daro. The streets and households are invented.")

  // The Great Drain runs through the middle.
  box = tab.bounding_box(css("#ground"))
  expect tab.color_at(css("#ground"), box.width / 2.0, box.height / 2.0)
    == TestColor { r: 227, g: 243, b: 238, a: 255 }
}

test "specks move along the Great Drain" {
  tab = open_tab("/")
  box = tab.bounding_box(css("#specks"))
  spots = List.filled_by(12, i => box.width * 0.7 + F64(i) * 3.0)
  before = spots.map(x => tab.color_at(css("#specks"), x, box.height / 2.0))
  wait(1s)
  expect spots.map(x => tab.color_at(css("#specks"), x, box.height / 2.0)) != before
}
