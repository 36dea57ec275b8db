// The names of the streets, written along their drains.
import browser
import math { pi }
import ../rules/city { city, river_bank }
import ../rules/geometry { Point }
import ./colors
import ./course
import ./shapes { Pen }

pub fn draw(pen: Pen) {
  pen.font = "italic 16px Georgia, 'Liberation Serif', serif"
  pen.text_align = :center
  pen.text_baseline = :middle
  pen.fill_style = "#6f9f9b"
  for corner in city.corners {
    leg = course.above(corner)

    // The Great Drain is only clear enough to write on above its first street.
    is_main = city.drains.junctions[corner.junction].channel == :main
    at = leg.foot.middle.toward(leg.top.middle, if is_main { 11.5 } else { 2.2 })
    write(pen, corner.name, at, if course.runs_east(corner) { 0.0 } else { pi / 2.0 })
  }

  pen.font = "italic 26px Georgia, 'Liberation Serif', serif"
  pen.fill_style = colors.water
  write(pen, "The Indus", Point(river_bank + 48.0, 860.0), pi / 2.0)
}

fn write(pen: Pen, words: Str, at: Point, angle: F64) {
  pen.save()
  pen.translate(at.x, at.y)
  pen.rotate(angle)
  pen.fill_text(words, 0, 1)
  pen.restore()
}
