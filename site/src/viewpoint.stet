// Where the visitor is looking.
import ./paint/camera { Camera }
import ./rules/city { bounds }

pub var camera = Camera { middle: bounds.middle(), scale: 1.0, width: 1.0, height: 1.0 }

pub fn resize(width: F64, height: F64) {
  if (width, height) == (@camera.width, @camera.height) { return }
  @camera = Camera { ..@camera, width, height }.framing(bounds)
}
