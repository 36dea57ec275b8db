import test_tabs { css }
import ../visitor { open_paused, settle }

with test_tabs

test "a find can be taken up, put back, and dropped at a clear corner" {
  tab = open_paused()
  tab.click("Read Carters' Lane")
  tab.click("Pluck it out")
  tab.click("Pause")
  expect tab.bounding_box(css(".finds svg")).width > 20.0
  tab.click("Toy cart's wheel")
  settle()

  // Of the 18 corners, five have clogs and one is waiting for its clod.
  expect tab.count(css(".drop")) == 12 and not tab.is_visible("Drop it in Fish Lane")
  tab.click("Toy cart's wheel")
  expect tab.count(css(".drop")) == 0

  tab.click("Toy cart's wheel")
  tab.click("Drop it in Salt Lane")
  expect tab.texts(css(".panel h2")) == ["Salt Lane"]
    and tab.is_visible("Nothing has stuck here yet.")
  tab.click("All blockages")
  expect tab.is_visible("Read Salt Lane") and tab.count(css(".finds button")) == 0
}
