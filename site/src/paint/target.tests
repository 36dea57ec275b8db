import ../rules/city { bounds }

test "on any screen, stripes can be picked at an opened corner, and not from the whole city" (
  width: u8,
  height: u8,
) {
  screen = Camera {
    middle: Point(0.0, 0.0),
    scale: 1.0,
    width: 200.0 + 10.0 * F64(width),
    height: 100.0 + 8.0 * F64(height),
  }

  expect not can_pick_stripes(screen.framing(bounds))
  for corner in city.corners {
    expect can_pick_stripes(screen.framing(course.surroundings(corner)))
  }
}
