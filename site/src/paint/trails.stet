// The routes from a stripe back to the yards that its specks were swept from.
import browser
import ../rules/calendar { Time }
import ../rules/geometry { Point }
import ../rules/spotlight { Spotlight }
import ./colors
import ./course
import ./shapes { Pen, disc, line }

// Trails run side by side, with the largest in the middle.
const sides = [0.0, 0.4, -0.4, 0.72, -0.72, 0.2, -0.2]

pub fn draw(pen: Pen, lit: Spotlight, now: Time) {
  (corner, stripe) = lit.picked() else return

  // An old stripe is no longer there, so its routes run on to the corner itself.
  end_height = F64(if lit is :stripe(_, _) { corner.height_of(stripe.to) } else { corner.foot })
  pen.save()
  pen.line_join = :round
  pen.set_line_dash([9.0, 2.5])

  // The dashes creep downstream.
  pen.line_dash_offset = -F64(now % 11_500) / 50.0
  for rank, share in reverse stripe.shares {
    points = trail(share.source.house, end_height, sides[rank % sides.size])
    color = colors.of(share.source.material).css()
    width = 0.6 + 3.2 * (F64(share.count) / F64(stripe.size())).sqrt()
    line(pen, points, color, width)
    disc(pen, points[0], 1.5 + width, color)
  }

  pen.restore()
}

fn trail(house: Size, end_height: F64, side: F64) -> List<Point> {
  legs = course.from_houses[house].filter(leg => leg.top.height > end_height)
  yard = legs[0]
  start = yard.place(0.8 * yard.top.height + 0.2 * yard.foot.height, side)
  [start] + legs.map(leg => leg.place(max(leg.foot.height, end_height), side))
}
