// Paints every speck that's in the drains.
import math { tau }
import ../rules/calendar { Time }
import ../rules/chance
import ../rules/clog { Clog, Layer }
import ../rules/drains { Height }
import ../rules/flow { Flow }
import ../rules/spotlight { SpeckSet, Spotlight }
import ../rules/sweeping { Material, Sweeping }
import ./brush { Brush }
import ./colors { Color }
import ./course { Leg }
import ./scene { Scene }

// A speck starts anywhere between the banks. Over this much of a fall, the current gathers it into
// a thread with the rest of its sweeping, which winds from bank to bank.
const gathering_fall = 14_000_000.0
const winding_fall = 26_000_000.0

const anywhere = List.filled_by(4096, i => chance.between(-0.97, 0.97, i, 0))
const in_thread = anywhere.map(side => 0.14 * side + 0.3 * side * side * side)
const winding = List.filled_by(2048, i => 0.56 * (F64(i) * tau / 2048.0).sin())

// Each material comes in a few shades, so that neighbors can be told apart.
const shades =
  Material.all.map(material => [0.0, 0.1, 0.22, -0.14].map(by => colors.of(material).lightened(by)))

pub fn draw(edit pixels: [u8], flow: Flow, scene: Scene) {
  pixels.fill(0)
  (bright, faint) = (Brush(scene.camera, 1.0), Brush(scene.camera, scene.faintness()))
  seen = scene.camera.seen()
  route_shows = course.from_houses.map(legs => legs.any(leg => leg.comes_near(seen)))
  for id, sweeping in flow.sweepings {
    if sweeping.moving.is_empty() or not route_shows[sweeping.source.house] { continue }
    brush = if scene.lit.lights_moving(sweeping.source) { bright } else { faint }
    draw_moving(edit pixels, sweeping, id, flow.now, brush)
  }

  for _, clog in flow.clogs {
    if not course.above(clog.corner).comes_near(seen) { continue }
    draw_stuck(edit pixels, clog, flow, scene.lit, bright, faint)
  }

  if scene.lit.followed() is some(followed) { draw_followed(edit pixels, followed, flow, bright) }
}

// They're painted over all the rest, so they stay in sight even as they seep through a clog.
fn draw_followed(edit pixels: [u8], followed: SpeckSet, flow: Flow, brush: Brush) {
  for id, sweeping in flow.sweepings {
    if sweeping.moving.is_empty() { continue }
    numbers = followed.numbers_in(id) else continue
    moving = sweeping.moving.filter(speck => numbers.has(speck.number))
    draw_moving(edit pixels, Sweeping { ..sweeping, moving }, id, flow.now, brush)
  }

  for _, clog in flow.clogs {
    leg = course.above(clog.corner)
    for depth, layer in clog.layers {
      if not followed.has(layer.sweeping, layer.number) { continue }
      material = flow.sweepings[layer.sweeping].source.material
      draw_layer(edit pixels, layer, material, leg, clog.corner.height_of(depth), brush)
    }
  }
}

fn draw_moving(edit pixels: [u8], sweeping: Sweeping, id: Size, now: Time, brush: Brush) {
  legs = course.from_houses[sweeping.source.house]
  tints = shades[Int(sweeping.source.material)]
  var leg: Size = 0
  for speck in sweeping.moving {
    height = F64(speck.height_at(now))

    // A sweeping's specks keep close together, so the last one's leg is a good first guess.
    while leg > 0 and height > legs[leg].top.height { leg -= 1 }
    while height < legs[leg].foot.height { leg += 1 }
    grain = grain_of(id, speck.number)
    turn = (height * (2048.0 / winding_fall)).to_int_clamped(0, 1_000_000) + (id & 2047) * 783
    gathered = min((F64(speck.start_height) - height) / gathering_fall, 1.0)
    side = anywhere[grain] * (1.0 - gathered) + (winding[turn & 2047] + in_thread[grain]) * gathered
    brush.dab(edit pixels, legs[leg].place(height, side), tints[grain & 3])
  }
}

fn draw_stuck(
  edit pixels: [u8],
  clog: Clog,
  flow: Flow,
  lit: Spotlight,
  bright: Brush,
  faint: Brush,
) {
  // The specks that seep through a clog are out of sight until they come out below it.
  bright.erase(edit pixels, course.area_of(clog.corner, 0, clog.layers.size))
  leg = course.above(clog.corner)
  for depth, layer in clog.layers {
    source = flow.sweepings[layer.sweeping].source
    brush = if lit.lights_stuck(source, clog.corner.junction, depth) { bright } else { faint }
    draw_layer(edit pixels, layer, source.material, leg, clog.corner.height_of(depth), brush)
  }
}

inline fn draw_layer(
  edit pixels: [u8],
  layer: Layer,
  material: Material,
  leg: Leg,
  height: Height,
  brush: Brush,
) {
  grain = grain_of(layer.sweeping, layer.number)
  brush.dab(edit pixels, leg.place(F64(height), anywhere[grain]), shades[Int(material)][grain & 3])
}

// Picks a speck's shade and its place between the banks, which it keeps whether it's moving or
// stuck.
fn grain_of(sweeping: Size, number: Size) -> u16 {
  u16(((sweeping & 4095) * 613 + (number & 4095)) & 4095)
}
