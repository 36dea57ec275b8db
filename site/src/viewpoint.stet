// Where the visitor is looking.
import extra/gestures { Motion }
import ./paint/camera { Camera }
import ./paint/target { can_pick_stripes }
import ./rules/city { bounds }
import ./rules/geometry { Area, Point }
import ./world

// The camera covers about two thirds of the way that's left in this many milliseconds.
const glide_time = 220.0

pub var camera = Camera { middle: bounds.middle(), scale: 1.0, width: 1.0, height: 1.0 }

// What the camera is gliding to, and then keeps in frame until the visitor takes over.
var goal: Area? = bounds

pub live is_zoomed_in = @camera.scale > @camera.framing(bounds).scale * 1.01
pub live shows_stripes = can_pick_stripes(@camera)

pub fn look_at(area: Area) { @goal = area }
pub fn show_all() { @goal = bounds }

pub fn follow(motion: Motion) {
  @goal = none
  held = @camera.to_plan(motion.x - motion.dx, motion.y - motion.dy)
  @camera = @camera.zoomed(motion.scale, held, Point(motion.x, motion.y), bounds)
}

// A press during a glide counts from where that glide would have ended.
pub fn zoom_by(factor: F64) {
  from = if @goal is some(area) { @camera.framing(area) } else { @camera }
  to = from.zoomed(factor, from.middle, from.to_screen(from.middle), bounds)
  @goal = if to.scale <= from.framing(bounds).scale { bounds } else { to.seen() }
}

pub fn glide(milliseconds: F64) {
  target = @camera.framing(@goal else return)
  if @camera == target { return }
  @camera = if world.prefers_stillness() {
    target
  } else {
    @camera.toward(target, 1.0 - (-milliseconds / glide_time).exp())
  }
}

pub fn resize(width: F64, height: F64) {
  if (width, height) == (@camera.width, @camera.height) { return }
  @camera = Camera { ..@camera, width, height }
  if @goal is some(area) { @camera = @camera.framing(area) }
}
