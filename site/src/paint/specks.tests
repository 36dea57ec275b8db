import ../rules/calendar { day_length }
import ../rules/census { Filter }
import ../rules/city { bounds, city, corner_named }
import ../rules/town { Town, at_opening }
import ../rules/visits { pluck }
import ./camera { Camera, max_scale }

// Painting isn't proved, and it writes straight into a picture's bytes.
test "a clog that unravels is painted at any zoom, on any size of screen" (
  width: u8,
  height: u8,
  across: u8,
  down: u8,
  wait: u8,
) {
  var town = Town()
  town.run_for(3 * day_length)
  expect town.flow.clogs.values()[0].layers.size > 500
  corner = town.flow.clogs.values()[0].corner
  screen = Camera {
    middle: course.surroundings(corner).spot(F64(across) / 255.0, F64(down) / 255.0),
    scale: 1.0,
    width: F64(width) + 1.0,
    height: F64(height) + 1.0,
  }

  for _ in 0..2 {
    for scale in [0.2, 2.5, 3.0 * max_scale] { _ = painted(town.flow, Camera { ..screen, scale }) }
    expect painted(town.flow, screen.framing(bounds)).any(byte => byte > 0)
    _ = town.pluck(corner.junction)
    town.run_for(Int(wait) * 20)
  }
}

fn painted(flow: Flow, camera: Camera, lit: Spotlight = :everything) -> List<u8> {
  (width, height) = camera.pixel_size()
  var pixels = List.filled(width * height * 4, u8(0))
  draw(edit pixels, flow, Scene { camera, lit, fade: 1.0 })
  pixels
}

fn bright_pixels(pixels: [u8]) -> Int { pixels.chunks(4).list().count(pixel => pixel[3] > 60) }

test "a followed speck is the one bright pixel, as it moves, seeps through a clog or lies in one" {
  var town = at_opening()
  pluck(edit town, "Fish Lane")
  expect town.drop_in(:die, corner_named("Quern Lane"))
  town.run_for(day_length)
  pluck(edit town, "Quern Lane")

  // The first layer is caked and lodges in Granary Street's clog, and the second goes through it.
  depth = each(0, 1)
  layers = copy town.old_diaries[1].layers[depth..depth + 1]
  lit = Spotlight.old_diary(SpeckSet(layers, town.flow.sweepings, Filter {}))
  camera = Camera { middle: bounds.middle(), scale: 1.0, width: 300.0, height: 200.0 }
  for _ in 0..16 {
    expect bright_pixels(painted(town.flow, camera.framing(bounds), lit: lit)) == 1
    town.run_for(250)
  }

  town.run_for(3 * day_length)
  expect bright_pixels(painted(town.flow, camera.framing(bounds), lit: lit)) == 1 - depth
}
