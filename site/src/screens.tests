// The page on screens of all shapes.
import test_tabs { BrowserTab, css }
import ./visitor { open_paused, pluck, rake, run_for }

with test_tabs

fn layout_faults(tab: BrowserTab) -> List<Text> {
  var faults = List<Text>()
  if tab.overflows_horizontally(css("html")) { faults.push("the page is too wide") }
  if height_of(tab, "#specks") < 130.0 { faults.push("the map is too low") }
  if tab.is_visible(css(".summary")) {
    if height_of(tab, ".stripes") < 130.0 { faults.push("the stripes have too little room") }
    (panel, foot) = (tab.bounding_box(css(".panel")), tab.bounding_box(css(".panel footer")))
    if foot.y + foot.height > panel.y + panel.height + 1.0 { faults.push("the foot spills out") }
  }

  faults
}

fn height_of(tab: BrowserTab, selector: Str) -> F64 {
  if tab.is_visible(css(selector)) { tab.bounding_box(css(selector)).height } else { 0.0 }
}

test "on a phone, sideways or upright, a stripe can be read and raked, and so can an old diary" {
  set_time_limit(120s)
  (width, height) = each((915, 412), (915, 340), (932, 430), (360, 640))
  tab = open_paused(width: width, height: height, by_touch: true)
  tab.tap("Read Fish Lane")
  expect layout_faults(tab) == []
  tab.tap(css(".stripes > li:last-child .entry"))
  tab.tap("Rake it out")
  expect tab.has_text(css(".raked"), "Raked out 240 specks.")
  for step in ["Pluck it out", "Pause", "Read its old diary"] { tab.tap(step) }
  expect tab.is_visible("Old diary") and layout_faults(tab) == []
}

// These are the narrowest screen, a wide one, and both sides of each width where the styles change.
const widths = [360, 576, 577, 896, 897, 1152, 1153, 1216, 1217, 1920]

fn expect_room_on_every_screen(tab: BrowserTab) {
  for width in widths {
    for height in [340, 500, 660, 800] {
      tab.resize(width, height)
      expect layout_faults(tab).map(fault => "at {width} by {height}, {fault}") == []
    }
  }
}

test "from 360 by 340 up, the map and the fullest diaries have room, and nothing is too wide" {
  set_time_limit(240s)
  tab = open_paused(by_touch: each(true, false))
  expect_room_on_every_screen(tab)

  // This makes a clod that looks back to five diaries, and has the news of a rake.
  tab.click("Read Fish Lane")
  for _ in 0..4 { rake(tab, stripe: 0) }
  pluck(tab, "Fish Lane")
  run_for(tab, 20s)
  for step in ["Chaff", "Read Ferry Street"] { tab.click(step) }
  rake(tab)
  expect tab.count(css(".raked")) == 1 and tab.count(css(".where-before button")) == 5
  expect_room_on_every_screen(tab)

  tab.click("Pluck it out")
  tab.click("Pause")
  expect_room_on_every_screen(tab)
  tab.click("Read its old diary")
  expect tab.count(css(".where-now, .where-before")) == 2
  expect_room_on_every_screen(tab)
  tab.click("Who swept")
  expect_room_on_every_screen(tab)
}
