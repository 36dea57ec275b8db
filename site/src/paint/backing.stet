// What lies behind a clog's specks: the mud of each stripe, and under the oldest, the cause of it
// all. It's painted after the specks and beneath them, so the nearest things come first.
import browser
import ../rules/diary { Diary }
import ./art
import ./colors
import ./course
import ./scene { Scene }
import ./shapes { Pen, fill }

pub fn draw(pen: Pen, blockages: [Diary], scene: Scene) {
  pen.save()
  pen.global_composite_operation = :destination_over
  for blockage in blockages {
    for stripe in blockage.stripes {
      is_lit = stripe.shares.all(
        share => scene.lit.lights_stuck(share.source, blockage.corner.junction, stripe.from)
      )
      pen.global_alpha = if is_lit { 1.0 } else { scene.faintness() }
      mud = colors.of(stripe.materials().0).lightened(0.42)
      fill(pen, course.area_of(blockage.corner, stripe.from, stripe.to), mud.css())
    }

    pen.global_alpha = scene.faintness()
    draw_cause(pen, blockage)
  }

  pen.restore()
}

fn draw_cause(pen: Pen, blockage: Diary) {
  place = course.snag_at(blockage.corner)
  pen.save()
  pen.translate(place.middle().x, place.middle().y)
  pen.scale(place.width() / 20.0, place.width() / 20.0)
  for shape in reverse art.of(blockage.cause) {
    pen.fill_style = "{shape.color}"
    pen.fill(Path2D(shape.path), :evenodd)
  }

  pen.restore()
}
