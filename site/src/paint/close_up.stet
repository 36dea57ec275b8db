// The small things about a house that only show from nearby.
import browser
import ../rules/chance { between }
import ../rules/geometry { Area, Point }
import ./colors
import ./shapes { Pen, disc, outline }

const mortar = "rgb(130 80 45 / 0.22)"

// Whether the pen is drawing large enough for any of this to show.
pub fn shows(pen: Pen) -> Bool {
  pen.get_transform().a > 2.2 * window.device_pixel_ratio.sqrt()
}

// The joints between the bricks of a parapet.
pub fn joints(pen: Pen, walls: Area) {
  pen.set_line_dash([0.3, 3.4])
  outline(pen, walls.grown(-0.9), colors.dark_brick, 1.8)
  pen.set_line_dash(List<F64>())
}

// A floor of bricks, with each row half a brick along from the last.
pub fn paving(pen: Pen, floor: Area) {
  pen.stroke_style = mortar
  pen.line_width = 0.2
  pen.begin_path()
  for row in 0..14 {
    for column in 0..7 {
      left = (F64(column) - 0.5 * F64(row % 2)) / 6.5
      brick =
        floor.part(max(left, 0.0), F64(row) / 14.0, min(left + 1.0 / 6.5, 1.0), F64(row + 1) / 14.0)
      pen.rect(brick.left, brick.top, brick.width(), brick.height())
    }
  }

  pen.stroke()
}

// Dots spread over a disc like the seeds of a sunflower, which pass for leaves or for grains.
pub fn dapple(pen: Pen, middle: Point, radius: F64, color: Str) {
  for i in 0..22 {
    (angle, reach) = (F64(i) * 2.4, radius * (F64(i) / 22.0).sqrt())
    disc(
      pen,
      middle.moved(angle.cos() * reach, angle.sin() * reach),
      radius * between(0.05, 0.12, i, 0),
      color,
    )
  }
}
