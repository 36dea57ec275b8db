import ../rules/calendar { day_length }
import ../rules/city { bounds, city }
import ../rules/town { Town }
import ./camera { Camera, max_scale }

// Painting isn't proved, and it writes straight into a picture's bytes.
test "a clog that unravels is painted at any zoom, on any size of screen" (
  width: u8,
  height: u8,
  across: u8,
  down: u8,
  wait: u8,
) {
  var town = Town()
  town.run_for(3 * day_length)
  expect town.flow.clogs.values()[0].layers.size > 500
  corner = town.flow.clogs.values()[0].corner
  screen = Camera {
    middle: course.surroundings(corner).spot(F64(across) / 255.0, F64(down) / 255.0),
    scale: 1.0,
    width: F64(width) + 1.0,
    height: F64(height) + 1.0,
  }

  for _ in 0..2 {
    for scale in [0.2, 2.5, 3.0 * max_scale] { _ = painted(town.flow, Camera { ..screen, scale }) }
    expect painted(town.flow, screen.framing(bounds)).any(byte => byte > 0)
    _ = town.pluck(corner.junction)
    town.run_for(Int(wait) * 20)
  }
}

fn painted(flow: Flow, camera: Camera) -> List<u8> {
  (width, height) = camera.pixel_size()
  var pixels = List.filled(width * height * 4, u8(0))
  draw(edit pixels, flow, Scene { camera, lit: :everything, fade: 0.0 })
  pixels
}
