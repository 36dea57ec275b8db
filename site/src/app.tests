import test_tabs { TestColor, css, open_tab }

with test_tabs

test "the page draws the city, and says that it's invented" {
  tab = open_tab("/")
  expect tab.is_visible("An imagined Mohenjo-daro. The streets and households are invented.")

  // The Great Drain runs through the middle.
  box = tab.bounding_box(css("#ground"))
  expect tab.color_at(css("#ground"), box.width / 2.0, box.height / 2.0)
    == TestColor { r: 227, g: 243, b: 238, a: 255 }
}
