// The loop that runs once a frame, and paints whatever has changed.
import browser
import ./paint/camera { Camera }
import ./paint/ground
import ./paint/shapes { Pen }
import ./rules/geometry { Point }
import ./viewpoint

// Every pixel is written in every frame, so a very large screen gets a slightly coarser picture.
const most_pixels = 3_500_000.0

pub fn run(canvas: HTMLCanvasElement) {
  pen = canvas.get_context("2d") else return
  var painted: Camera? = none
  loop {
    viewpoint.resize(F64(max(canvas.client_width, 1)), F64(max(canvas.client_height, 1)))
    if painted != viewpoint.camera {
      aim(pen, viewpoint.camera)
      ground.draw(pen, viewpoint.camera)
      painted = viewpoint.camera
    }

    _ = await Window.next_frame()
  }
}

// Sizes the pen's canvas for the screen, and has the pen draw in the plan's units.
fn aim(pen: Pen, camera: Camera) {
  sharp = in_device_pixels(camera)
  (width, height) = sharp.pixel_size()
  if (pen.canvas.width, pen.canvas.height) != (width, height) {
    pen.canvas.width = width
    pen.canvas.height = height
  }

  origin = sharp.to_screen(Point(0.0, 0.0))
  pen.set_transform(sharp.scale, 0, 0, sharp.scale, origin.x, origin.y)
}

fn in_device_pixels(camera: Camera) -> Camera {
  ratio = min(window.device_pixel_ratio, (most_pixels / (camera.width * camera.height)).sqrt())
  Camera {
    ..camera,
    scale: camera.scale * ratio,
    width: camera.width * ratio,
    height: camera.height * ratio,
  }
}
