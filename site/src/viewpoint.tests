import test_tabs { BrowserTab, css }
import ./visitor { on_canvas, open_paused, pinch, settle }

with test_tabs

// The outline of the house that's under this point of the canvas.
fn house_under(tab: BrowserTab, x: F64, y: F64) -> Area {
  settle()
  tab.point_at(css("#specks"), x + 1.0, y)
  tab.point_at(css("#specks"), x, y)
  (canvas, box) = (tab.bounding_box(css("#specks")), tab.bounding_box(css(".outline")))
  corner = Point(box.x - canvas.x, box.y - canvas.y)
  Area(corner, corner.moved(box.width, box.height))
}

// Whether one area is the other, enlarged about a point, to within a pixel.
fn is_enlarged(after: Area, before: Area, factor: F64, about: Point) -> Bool {
  [0.0, 1.0].all(
    end => about.toward(before.spot(end, end), factor).distance_to(after.spot(end, end)) < 1.0
  )
}

test "the wheel zooms in, and no further out than the whole city" {
  tab = open_paused()
  (x, y) = on_canvas(tab, 760.0, 470.0)
  canvas = tab.bounding_box(css("#specks"))
  middle = Point(canvas.width / 2.0, canvas.height / 2.0)
  far = house_under(tab, x, y)

  tab.scroll_by(css("#specks"), 0.0, -100.0)
  near = house_under(tab, x, y)
  factor = near.width() / far.width()
  expect factor > 1.1 and is_enlarged(near, far, factor, middle) and tab.is_enabled("Zoom out")

  for _ in 0..3 { tab.scroll_by(css("#specks"), 0.0, 100.0) }
  expect is_enlarged(house_under(tab, x, y), far, 1.0, middle) and tab.is_disabled("Zoom out")
}

test "the wheel zooms about the pointer, even when that's over a pin" {
  tab = open_paused()
  (x, y) = on_canvas(tab, 760.0, 470.0)
  pin = css(".pin button", text: "Carters' Lane")
  (canvas, box) = (tab.bounding_box(css("#specks")), tab.bounding_box(pin))
  pointer = Point(box.x + box.width / 2.0 - canvas.x, box.y + box.height / 2.0 - canvas.y)
  far = house_under(tab, x, y)
  tab.scroll_by(pin, 0.0, -100.0)
  near = house_under(tab, x, y)
  factor = near.width() / far.width()
  expect factor > 1.1 and is_enlarged(near, far, factor, pointer)
}

test "a pinch zooms by as much as the fingers spread, and picks nothing" {
  set_time_limit(120s)
  tab = open_paused()
  (x, y) = on_canvas(tab, 760.0, 470.0)
  far = house_under(tab, x, y)
  pinch(tab, x, y, 20.0, 50.0)
  expect is_enlarged(house_under(tab, x, y), far, 2.5, Point(x, y))
  expect tab.count(css(".sifted")) == 0

  // Fingers that meet ask for a zoom of nothing at all.
  pinch(tab, x, y, 50.0, 0.0)
  settle()
  expect tab.is_disabled("Zoom out") and tab.count(css(".pin button")) == 6
}

test "fingers that start on one spot don't lose the city" {
  tab = open_paused()
  (x, y) = on_canvas(tab, 760.0, 470.0)
  far = house_under(tab, x, y)
  pinch(tab, x, y, 0.0, 50.0)
  expect tab.is_enabled("Zoom out")
  tab.press_in(css("#specks"), "0")
  expect house_under(tab, x, y) == far
}
