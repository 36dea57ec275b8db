// What the page tests share.
import test_tabs { BrowserTab, TestColor, css, open_blank_tab, role, wait }
import ./rules/city { bounds }
import ./rules/geometry { Area, Point }

pub const water = TestColor { r: 227, g: 243, b: 238, a: 255 }

// For someone who asks for less motion, the city opens paused and the camera doesn't glide.
pub fn open_paused(width: Int = 1280, height: Int = 800, by_touch: Bool = false) -> BrowserTab {
  tab = open_blank_tab()
  if by_touch { tab.add_touch_screen() }
  tab.resize(width, height)
  tab.set_reduced_motion(true)
  tab.set_frame_rate(4)
  tab.visit("/")
  settle()
  tab
}

// Waits until the canvases have been painted.
pub fn settle() { wait(600ms) }

// Where a point of the plan is on the canvas, while the camera is framing `shown`.
pub fn on_canvas(tab: BrowserTab, x: F64, y: F64, shown: Area = bounds) -> (F64, F64) {
  box = tab.bounding_box(css("#specks"))
  scale = min(box.width / shown.width(), box.height / shown.height())
  (
    box.width / 2.0 + (x - shown.middle().x) * scale,
    box.height / 2.0 + (y - shown.middle().y) * scale,
  )
}

pub fn click_map(tab: BrowserTab, point: Point, shown: Area = bounds) {
  settle()
  (x, y) = on_canvas(tab, point.x, point.y, shown: shown)
  tab.point_at(css("#specks"), x, y)
  tab.pointer_down()
  tab.pointer_up()
}

// Two fingers start `from` pixels to each side of a point, and end `to` pixels from it.
pub fn pinch(tab: BrowserTab, x: F64, y: F64, from: F64, to: F64) {
  tab.finger_down(css("#specks"), x - from, y)
  tab.finger_down(css("#specks"), x + from, y, finger: 2)
  tab.finger_move(css("#specks"), x - to, y)
  tab.finger_move(css("#specks"), x + to, y, finger: 2)
  tab.finger_up()
  tab.finger_up(finger: 2)
}

pub fn ground_at(tab: BrowserTab, x: F64, y: F64) -> TestColor {
  tab.color_at(css("#ground"), x, y)
}

pub fn numbers(tab: BrowserTab, selector: Str) -> List<Int> {
  tab.texts(css(selector))
    .map(text => text.replace(",", "").to_int() else panic("not a number: {text}"))
}

// Moving, stuck, washed out and swept in.
pub fn ledger(tab: BrowserTab) -> List<Int> { numbers(tab, ".ledger dd") }

pub fn adds_up(figures: [Int]) -> Bool { figures.size == 4 and figures[..3].sum() == figures[3] }

pub fn summary(tab: BrowserTab) -> Text { tab.texts(css(".summary"))[0] }

// The lines under "Where they are now".
pub fn where_now(tab: BrowserTab) -> List<Text> { tab.texts(css(".where-now :is(small, p, li)")) }

// Opens a clog from the list, whatever the panel was showing.
pub fn open_clog(tab: BrowserTab, name: Str) {
  back = role(:button, "All blockages")
  if tab.is_visible(back) { tab.click(back) }
  tab.click("Read {name}")
}

// Plucks a clog, and pauses on the news before any time has passed.
pub fn pluck(tab: BrowserTab, name: Str) {
  open_clog(tab, name)
  tab.click("Pluck it out")
  tab.click("Pause")
}

// Rakes a stripe out of the open clog. The oldest is 0, and with none given it's the top one.
pub fn rake(tab: BrowserTab, stripe: Size? = none) {
  row = if stripe is some(depth) { depth + 1 } else { tab.count(css(".stripes > li")) }
  tab.click(css(".stripes > li:nth-child({row}) .entry"))
  tab.click("Rake it out")
}

pub fn rake_top(tab: BrowserTab, name: Str) {
  open_clog(tab, name)
  rake(tab)
}

// Lets this much of the city's time pass. Hurrying takes a quarter of the frames.
pub fn run_for(tab: BrowserTab, time: Duration) {
  tab.click("Hurry")
  wait(time / 4)
  tab.click("Pause")
}
