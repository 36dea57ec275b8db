import browser
import extra/gestures
import extra/zoomable/buttons
import ../animation
import ../paint/camera { max_scale }
import ../paint/target { Target }
import ../reading
import ../rules/geometry { Point }
import ../sifting
import ../viewpoint
import ../world
import ./pins { Pins }
import ./sieve { Sifted }

pub view CityMap() {
  var pointers = gestures.Pointers.new()
  var taps = gestures.Taps.new()

  // Where on the canvas a mouse is resting.
  var hover: Point? = none
  live pointed = if @hover is some(spot) { target_under(spot) } else { Target.ground }

  fn move(event: PointerEvent) {
    if @pointers.move(event) is some(motion) { viewpoint.follow(motion) }
    @hover = if @pointers.count() == 0 and not event.touch { Point(event.x, event.y) } else { none }
  }

  // The first half of a double click changes what's under the pointer, so the second is dropped.
  // The first may have been on a pin, which is why the whole map listens.
  fn lift(event: PointerEvent) {
    @hover = none
    is_second = @taps.is_double(event)
    if @pointers.lift(event) and not is_second {
      reading.choose(target_under(Point(event.x, event.y)))
    }
  }

  fn press_key(event: KeyEvent) {
    motion = gestures.key(event, viewpoint.camera.width, viewpoint.camera.height) else return
    event.prevent_default()
    if motion.scale == 1.0 { viewpoint.follow(motion) } else { viewpoint.zoom_by(motion.scale) }
  }

  <section
    class="map"
    aria-label="The city"
    on.pointerup={lift(event)}
    on.wheel.prevent={viewpoint.follow(gestures.wheel(event, always_zooms: true))}
  >
    <canvas id="ground" aria-hidden="true"></canvas>
    <canvas
      id="specks"
      role="img"
      aria-label="The city from above. The arrow keys move it, and plus and minus zoom."
      tabindex="0"
      class.pointing={@pointed is not :ground}
      on.mount={await animation.run(element)}
      on.pointerdown={if event.button == 0 { @pointers.press(event) }}
      on.pointermove={move(event)}
      on.pointerleave={@hover = none}
      on.pointercancel={@pointers.cancel(event)}
      on.keydown={press_key(event)}
    ></canvas>
    <Pins pointed={@pointed}/>
    if sifting.is_on and reading.picked_stripe is none { <Sifted/> }
    <buttons.Buttons
      can_zoom_in={viewpoint.camera.scale < max_scale * 0.99}
      can_zoom_out={viewpoint.is_zoomed_in}
      on.zoom={viewpoint.zoom_by(value)}
    />
  </section>
}

fn target_under(spot: Point) -> Target {
  target.at(
    viewpoint.camera.to_plan(spot.x, spot.y),
    world.survey.blockages,
    viewpoint.shows_stripes,
  )
}
