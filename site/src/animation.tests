import test_tabs { BrowserTab, TestColor, css, wait }
import ./paint/course
import ./rules/city { corner_named }
import ./visitor { on_canvas, open_paused, settle }

with test_tabs

const corner = corner_named("Smoke Lane")

// With this many frames a second, most of them come between two surveys.
fn open_at_corner() -> BrowserTab {
  tab = open_paused()
  tab.click("Read Smoke Lane")
  tab.set_frame_rate(20)
  settle()
  tab
}

// The colors down the middle of the lane, where the clog grows in the first seconds of a visit.
fn newest_layers(tab: BrowserTab) -> List<TestColor> {
  List.filled_by(30, i => {
    spot = course.area_of(corner, 4300 + 12 * i, 4301 + 12 * i).middle()
    (x, y) = on_canvas(tab, spot.x, spot.y, shown: course.surroundings(corner))
    tab.color_at(css("#specks"), x, y)
  })
}

// Turning a filter on and off has everything painted afresh.
fn expect_fresh_picture(tab: BrowserTab) {
  settle()
  shown = newest_layers(tab)
  for _ in 0..2 {
    tab.click("Chaff")
    settle()
  }

  expect newest_layers(tab) == shown
}

test "a pause leaves no layer without the mud of its stripe" {
  set_time_limit(120s)
  tab = open_at_corner()
  tab.click("Hurry")
  wait(200ms)
  tab.click("Pause")
  expect_fresh_picture(tab)
}

test "however long and fast time has run, the picture that's left is up to date" {
  set_time_limit(240s)
  tab = open_at_corner()
  tab.click(each("Play", "Hurry"))
  wait(each(150ms, 450ms))
  tab.press("p")
  expect_fresh_picture(tab)
}
