// The page on screens of all shapes.
import test_tabs { BrowserTab, css }
import ./visitor { open_paused }

with test_tabs

// It says what's wrong, so that a failure shows it.
fn layout_faults(tab: BrowserTab) -> List<Text> {
  var faults = List<Text>()
  if tab.overflows_horizontally(css("html")) { faults.push("the page is too wide") }
  for box in tab.bounding_boxes(css("#specks, .stripes")) {
    if box.height < 130.0 {
      faults.push("the map or the stripes have {box.height} pixels")
    }
  }

  faults
}

test "on a phone, sideways or upright, a stripe can be read and raked, and so can an old diary" {
  set_time_limit(120s)
  (width, height) = each((915, 412), (915, 340), (932, 430), (360, 640))
  tab = open_paused(width: width, height: height, by_touch: true)
  tab.tap("Read Fish Lane")
  expect tab.is_visible(css("#specks")) and tab.is_visible(css(".stripes"))
  expect layout_faults(tab) == []
  tab.tap(css(".stripes > li:last-child .entry"))
  tab.tap("Rake it out")
  expect tab.has_text(css(".raked"), "Raked out 240 specks.")
  for step in ["Pluck it out", "Pause", "Read its old diary"] { tab.tap(step) }
  expect tab.is_visible(css(".stripes")) and layout_faults(tab) == []
}
