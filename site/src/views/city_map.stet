import browser
import extra/gestures
import extra/zoomable/buttons
import ../animation
import ../paint/camera { max_scale }
import ../viewpoint
import ./pins { Pins }

pub view CityMap() {
  var pointers = gestures.Pointers.new()

  fn press_key(event: KeyEvent) {
    motion = gestures.key(event, viewpoint.camera.width, viewpoint.camera.height) else return
    event.prevent_default()
    if motion.scale == 1.0 { viewpoint.follow(motion) } else { viewpoint.zoom_by(motion.scale) }
  }

  <section
    class="map"
    aria-label="The city"
    on.wheel.prevent={viewpoint.follow(gestures.wheel(event, always_zooms: true))}
  >
    <canvas id="ground" aria-hidden="true"></canvas>
    <canvas
      id="specks"
      role="img"
      aria-label="The city from above. The arrow keys move it, and plus and minus zoom."
      tabindex="0"
      on.mount={await animation.run(element)}
      on.pointerdown={if event.button == 0 { @pointers.press(event) }}
      on.pointermove={if @pointers.move(event) is some(motion) { viewpoint.follow(motion) }}
      on.pointerup={@pointers.lift(event)}
      on.pointercancel={@pointers.cancel(event)}
      on.keydown={press_key(event)}
    ></canvas>
    <Pins/>
    <buttons.Buttons
      can_zoom_in={viewpoint.camera.scale < max_scale * 0.99}
      can_zoom_out={viewpoint.is_zoomed_in}
      on.zoom={viewpoint.zoom_by(value)}
    />
  </section>
}
