// The two canvases: the ground, and over it the specks, which change in every frame.
import browser
import ../rules/diary { Diary }
import ../rules/flow { Flow }
import ../rules/geometry { Point }
import ./backing
import ./camera { Camera }
import ./ground
import ./scene { Scene }
import ./shapes { Pen }
import ./specks
import ./trails

// Every pixel is written in every frame, so a very large screen gets a slightly coarser picture.
const most_pixels = 3_500_000.0

pub type Stage { below: Pen, above: Pen, picture: ImageData }

pub fn Stage.new(below: Pen, above: Pen) -> Stage {
  Stage { below, above, picture: ImageData(1, 1) }
}

pub fn Stage.paint_ground(self, scene: Scene) {
  aim(@below, in_device_pixels(scene.camera))
  ground.draw(@below, scene)
}

pub fn Stage.paint_specks(edit self, scene: Scene, flow: Flow, blockages: [Diary]) {
  sharp = in_device_pixels(scene.camera)
  (width, height) = sharp.pixel_size()
  if (@picture.width, @picture.height) != (width, height) { @picture = ImageData(width, height) }
  @picture.data.update((edit pixels) => specks.draw(edit pixels, flow, Scene {
    ..scene,
    camera: sharp,
  }))

  aim(@above, sharp)
  @above.put_image_data(@picture, 0, 0)
  backing.draw(@above, blockages, scene)
  trails.draw(@above, scene.lit, flow.now)
}

// Sizes the pen's canvas for the screen, and has the pen draw in the plan's units.
fn aim(pen: Pen, sharp: Camera) {
  (width, height) = sharp.pixel_size()
  if (pen.canvas.width, pen.canvas.height) != (width, height) {
    pen.canvas.width = width
    pen.canvas.height = height
  }

  origin = sharp.to_screen(Point(0.0, 0.0))
  pen.set_transform(sharp.scale, 0, 0, sharp.scale, origin.x, origin.y)
}

fn in_device_pixels(camera: Camera) -> Camera {
  ratio = min(window.device_pixel_ratio, (most_pixels / (camera.width * camera.height)).sqrt())
  Camera {
    ..camera,
    scale: camera.scale * ratio,
    width: camera.width * ratio,
    height: camera.height * ratio,
  }
}
