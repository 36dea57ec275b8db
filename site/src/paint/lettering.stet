// The names of the streets, written beside their drains, where no speck can hide them.
import browser
import math { pi }
import ../rules/city { city, river_bank }
import ../rules/clog { Corner }
import ../rules/geometry { Area, Point }
import ./colors
import ./course
import ./scene { Scene }
import ./shapes { Pen }

// A name stops growing at this many pixels, so that it doesn't outshine an opened clog.
const tallest = 30.0

pub fn draw(pen: Pen, scene: Scene) {
  pen.save()
  pen.global_alpha = 1.0 - 0.5 * scene.fade
  pen.font = "italic {min(15.0, tallest / scene.camera.scale)}px Georgia, 'Liberation Serif', serif"
  pen.text_align = :center
  pen.text_baseline = :middle
  pen.fill_style = "#6b4630"
  for corner in city.corners {
    at = space_for(corner).middle()
    write(pen, corner.name, at, if course.runs_east(corner) { 0.0 } else { pi / 2.0 })
  }

  pen.font = "italic 26px Georgia, 'Liberation Serif', serif"
  pen.fill_style = colors.water
  write(pen, "The Indus", Point(river_bank + 48.0, 860.0), pi / 2.0)
  pen.restore()
}

// Where a corner's name goes. A lane has no verge, so its name is on the roof of the corner house.
fn space_for(corner: Corner) -> Area {
  leg = course.above(corner)
  (mouth, inlet) = (leg.foot.middle, leg.top.middle)
  middle = match city.drains.junctions[corner.junction].channel {
    :main => mouth.toward(inlet, 11.5).moved(0.0, 29.0)
    :street => mouth.toward(inlet, 2.7).moved(25.0, 0.0)
    else => mouth.moved(-46.0, 28.0)
  }

  (across, down) = if course.runs_east(corner) { (47.0, 8.0) } else { (7.0, 56.0) }
  Area(middle.moved(-across, -down), middle.moved(across, down))
}

fn write(pen: Pen, words: Str, at: Point, angle: F64) {
  pen.save()
  pen.translate(at.x, at.y)
  pen.rotate(angle)
  pen.fill_text(words, 0, 1)
  pen.restore()
}
