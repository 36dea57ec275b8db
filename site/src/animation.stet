// The loop that runs once a frame, and paints whatever has changed.
import browser
import ./paint/camera { Camera }
import ./paint/stage { Stage }
import ./viewpoint
import ./world

// A hidden tab gets no frames, so a longer gap than this counts as this.
const longest_frame = 250.0

pub fn run(canvas: HTMLCanvasElement) {
  below = document.element("canvas#ground").get_context("2d") else return
  var stage = Stage(below, canvas.get_context("2d") else return)
  var painted: Camera? = none
  var last_frame = await Window.next_frame()
  loop {
    viewpoint.resize(F64(max(canvas.client_width, 1)), F64(max(canvas.client_height, 1)))
    has_moved = painted != viewpoint.camera
    if has_moved { stage.paint_ground(viewpoint.camera) }
    if has_moved or world.speed != :paused {
      stage.paint_specks(world.town.flow, world.survey.diaries, viewpoint.camera)
    }

    painted = viewpoint.camera

    now = await Window.next_frame()
    elapsed = min(now - last_frame, longest_frame)
    world.pass_time(elapsed)
    viewpoint.glide(elapsed)
    last_frame = now
  }
}
