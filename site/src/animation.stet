// The loop that runs once a frame, and paints whatever has changed.
import browser
import ./paint/scene { Scene }
import ./paint/stage { Stage }
import ./reading
import ./viewpoint
import ./world

// These are in milliseconds. A hidden tab gets no frames, so a long gap counts as a short one.
const longest_frame = 250.0
const fade_time = 300.0

pub fn run(canvas: HTMLCanvasElement) {
  below = document.element("canvas#ground").get_context("2d") else return
  var stage = Stage(below, canvas.get_context("2d") else return)
  var painted: Scene? = none, fade = 0.0, painted_revision = -1
  var last_frame = await Window.next_frame()
  loop {
    viewpoint.resize(F64(max(canvas.client_width, 1)), F64(max(canvas.client_height, 1)))
    scene = Scene { camera: viewpoint.camera, lit: reading.lit, fade }
    is_new = painted != scene
    if is_new { stage.paint_ground(scene) }
    if is_new or painted_revision != world.revision {
      stage.paint_specks(scene, world.town.flow, world.survey.blockages)
    }

    (painted, painted_revision) = (scene, world.revision)

    now = await Window.next_frame()
    elapsed = min(now - last_frame, longest_frame)
    last_frame = now
    world.pass_time(elapsed)
    viewpoint.glide(elapsed)
    fade = next_fade(fade, elapsed)
  }
}

fn next_fade(fade: F64, elapsed: F64) -> F64 {
  change = if reading.lit is :everything { -elapsed } else { elapsed }
  (fade + change / fade_time).clamp(0.0, 1.0)
}
