// The brick drains.
import browser
import ../rules/chance
import ../rules/city { city }
import ../rules/geometry { Area, Point }
import ./camera { Camera }
import ./colors
import ./shapes { Pen, fill }

const brick_length = 5.0
const bricks: List<Text> = ["#c4835a", "#b97550", "#cf9166", "#bf7c52"]

// All the walls are drawn before any water, which opens a way through them where two drains meet.
pub fn draw(pen: Pen, reaches: [Size], camera: Camera) {
  var beds = List<Area>()
  for reach in reaches {
    if bed_of(reach) is some(bed) and bed.grown(4.0).overlaps(camera.seen()) { beds.push(bed) }
  }

  for bed in beds { fill(pen, bed.grown(wall_of(bed)), colors.dark_brick) }
  if camera.scale > 1.8 {
    for bed in beds { lay_bricks(pen, bed) }
  }

  for bed in beds { fill(pen, bed, colors.water) }
}

fn bed_of(reach: Size) -> Area? {
  junction = city.drains.junctions[reach]
  if junction.channel == :yard { return none }
  Area(junction.at, city.drains.junctions[junction.next].at).grown(junction.channel.width / 2.0)
}

fn wall_of(bed: Area) -> F64 {
  if min(bed.width(), bed.height()) < 10.0 { 1.2 } else { 3.0 }
}

// Each brick is drawn right across the drain, and the water then hides its middle. They're on one
// grid for the whole city, so reaches that overlap agree.
fn lay_bricks(pen: Pen, bed: Area) {
  walls = bed.grown(wall_of(bed) - 0.3)
  runs_east = bed.width() >= bed.height()
  (from, to) = if runs_east { (bed.left, bed.right) } else { (bed.top, bed.bottom) }
  for i in brick_number(from) + 1..brick_number(to) {
    (start, end) = (F64(i) * brick_length + 0.2, F64(i + 1) * brick_length - 0.2)
    brick = if runs_east {
      Area { ..walls, left: start, right: end }
    } else {
      Area { ..walls, top: start, bottom: end }
    }

    fill(pen, brick, bricks[chance.roll(4, i, 0)])
  }
}

fn brick_number(distance: F64) -> Int { (distance / brick_length).to_int_clamped(0, 1000) }
