// Puts specks straight into a picture's bytes. A canvas can't draw this many shapes in a frame.
import ../rules/geometry { Area, Point }
import ./camera { Camera }
import ./colors { Color }

const speck_radius = 0.3

// From far off a speck is much smaller than a pixel, and would be too faint to see.
const least_radius = 0.42

// One pixel of a speck: how many bytes it is from the middle one, and how solid it is.
data Dot { offset: i32, strength: u8 }

// A speck's shape at one zoom.
pub type Brush {
  origin: Point,
  scale: F64,
  width: i32,
  height: i32,
  margin: F64,
  dots: List<Dot> = [],
}

pub fn Brush.new(camera: Camera, opacity: F64) -> Brush {
  (width, height) = camera.pixel_size()
  radius = max(speck_radius * camera.scale, least_radius)
  reach = (radius + 0.25).to_int_clamped(0, 100)
  var brush = Brush {
    origin: camera.to_screen(Point(0.0, 0.0)),
    scale: camera.scale,
    width: i32(width),
    height: i32(height),
    margin: F64(reach),
  }

  for dy in -reach..=reach {
    for dx in -reach..=reach {
      cover = min(radius + 0.4 - F64(dx * dx + dy * dy).sqrt(), 1.0)
      if cover < 0.1 { continue }
      strength = u8((cover * opacity * 255.0).to_int_clamped(1, 255))
      brush.dots.push(Dot { offset: i32((dy * width + dx) * 4), strength })
    }
  }

  brush
}

pub inline fn Brush.dab(self, edit pixels: [u8], at: Point, color: Color) {
  (x, y) = (at.x * @scale + @origin.x, at.y * @scale + @origin.y)
  if x < @margin or y < @margin or x >= F64(@width) - @margin or y >= F64(@height) - @margin {
    return
  }

  middle = (y.to_int_clamped(0, 16_384) * @width + x.to_int_clamped(0, 16_384)) * 4
  for dot in @dots {
    // Colors aren't mixed. The more solid one has the pixel, so a faint speck never hides a bright
    // one.
    byte = middle + dot.offset
    if dot.strength < pixels[byte + 3] { continue }
    pixels[byte] = color.red
    pixels[byte + 1] = color.green
    pixels[byte + 2] = color.blue
    pixels[byte + 3] = dot.strength
  }
}

pub fn Brush.erase(self, edit pixels: [u8], area: Area) {
  left = (area.left * @scale + @origin.x).to_int_clamped(0, @width)
  right = (area.right * @scale + @origin.x).to_int_clamped(0, @width)
  top = (area.top * @scale + @origin.y).to_int_clamped(0, @height)
  bottom = (area.bottom * @scale + @origin.y).to_int_clamped(0, @height)
  for y in top..bottom {
    pixels[(y * @width + left) * 4..(y * @width + right) * 4].fill(0)
  }
}

test "a speck is a solid dot where it's put, and one off the edge doesn't wrap round" {
  brush = Brush(Camera { middle: Point(1.0, 1.0), scale: 5.0, width: 10.0, height: 10.0 }, 1.0)
  var pixels = List.filled(400, u8(0))
  brush.dab(edit pixels, Point(2.1, 1.0), colors.of(:ash))
  expect pixels.all(byte => byte == 0)
  brush.dab(edit pixels, Point(1.5, 0.5), colors.of(:clay))
  expect pixels[27 * 4..28 * 4] == [206, 58, 32, 255] and pixels[72 * 4 + 3] == 0
}
