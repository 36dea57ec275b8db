// Everything that stands still. It's painted again only when the view of it changes.
import browser
import ../rules/chance { between }
import ../rules/city { city, river_bank }
import ../rules/drains { outfall }
import ../rules/geometry { Area, Point }
import ./buildings
import ./channels
import ./colors
import ./lettering
import ./scene { Scene }
import ./shapes { Pen, fill, line }

pub fn draw(pen: Pen, scene: Scene) {
  camera = scene.camera
  seen = camera.seen().grown(8.0)
  fill(pen, seen, colors.sand)
  river(pen)
  groves(pen, seen)
  buildings.great_bath(pen)
  for id, house in city.houses {
    if house.plot.overlaps(seen) { buildings.house(pen, id) }
  }

  channels.draw(pen, List.filled_by(city.drains.junctions.size, reach => reach), camera)
  open_outfall(pen, colors.deep_water)
  if scene.fade > 0.0 { fade_unlit(pen, scene) }

  // The names go on last, or a lit house would cover its lane's.
  lettering.draw(pen, scene)
}

// Draws a veil over everything, and then what's lit over that.
fn fade_unlit(pen: Pen, scene: Scene) {
  seen = scene.camera.seen().grown(8.0)
  pen.global_alpha = 0.8 * scene.fade
  fill(pen, seen, colors.paper)
  pen.global_alpha = 1
  for house in scene.lit.houses() {
    if city.houses[house].plot.overlaps(seen) { buildings.house(pen, house) }
  }

  channels.draw(pen, scene.lit.reaches(), scene.camera)
  if scene.lit is :sifted(_, [_, ..]) { open_outfall(pen, colors.water) }
}

// The river covers the last reach's end wall, and the drain's paler water spreads into it.
fn open_outfall(pen: Pen, river_color: Str) {
  mouth = city.drains.junctions[outfall].at
  fill(pen, Area(mouth.moved(2.0, -27.0), mouth.moved(30.0, 27.0)), river_color)
  plume = pen.create_radial_gradient(mouth.x, mouth.y, 16, mouth.x, mouth.y, 60)
  plume.add_color_stop(0, colors.water)
  plume.add_color_stop(1, "{colors.water}00")
  pen.fill_style = plume
  pen.fill_rect(mouth.x + 1.0, mouth.y - 60.0, 60, 120)
}

fn river(pen: Pen) {
  course = List.filled_by(100, i => {
    y = F64(i) * 50.0 - 1900.0
    Point(river_bank + 172.0 - ((y - 730.0) / 170.0).cos() * 22.0, y)
  })

  for (width, color) in [(350.0, "#dcd6a6"), (310.0, "#b4dcd4"), (270.0, colors.deep_water)] {
    line(pen, course, color, width)
  }

  for i in 0..110 {
    ripple = Point(river_bank + between(64.0, 280.0, i, 1), between(-700.0, 1800.0, i, 2))
    line(pen, [ripple, ripple.moved(0.0, between(14.0, 44.0, i, 3))], "#a9d8d2", 2.0)
  }
}

// Trees stand between the city and the river, clear of the Great Drain, and beyond the west side.
const grove_areas = [
  Area { left: 1325.0, top: -150.0, right: 1450.0, bottom: 480.0 },
  Area { left: 1325.0, top: 800.0, right: 1450.0, bottom: 1300.0 },
  Area { left: -300.0, top: -100.0, right: 5.0, bottom: 1200.0 },
]

fn groves(pen: Pen, seen: Area) {
  for i in 0..48 {
    at = grove_areas[i % 3].spot(between(0.0, 1.0, i, 4), between(0.0, 1.0, i, 5))
    if seen.grown(20.0).has(at) { buildings.tree(pen, at, i) }
  }
}
