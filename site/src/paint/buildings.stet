// The houses and the Great Bath, seen from above with the sun in the northwest.
import browser
import ../rules/chance { between, roll }
import ../rules/city { bath_house, city }
import ../rules/geometry { Area, Point }
import ../rules/households { House, Trade }
import ./close_up
import ./colors
import ./shapes { Pen, disc, fill, line, outline }

const roofs: List<Text> = ["#fbf0d9", "#f7e5c6", "#fdf6e4", "#f5dfc0"]

pub fn house(pen: Pen, id: Size) {
  home = city.houses[id]
  storey(pen, home.plot, roofs[roll(4, id, 0)], 4.0)
  upper_room(pen, home, id)
  sunken(pen, home.court, colors.paving)
  if close_up.shows(pen) { close_up.paving(pen, home.court) }
  if home.plot.right - home.court.right > 60.0 { wing(pen, home, id) }
  inward = if home.doorstep.y < home.court.top { 1.0 } else { -1.0 }
  for dx in [-13.0, 13.0] {
    wares(pen, home.doorstep.moved(dx, inward * 10.0), home.trade)
  }
}

// A flat roof inside a brick parapet.
fn storey(pen: Pen, area: Area, color: Str, height: F64) {
  fill(pen, area.moved(height, height), colors.shadow)
  fill(pen, area, colors.brick)
  fill(pen, area.grown(-1.8), color)
  if close_up.shows(pen) { close_up.joints(pen, area) }
}

// A floor that's open to the sky, and shaded by two of its walls.
fn sunken(pen: Pen, area: Area, color: Str) {
  fill(pen, area.grown(1.4), colors.brick)
  fill(pen, area, color)
  fill(pen, Area { ..area, bottom: area.top + 3.0 }, colors.shadow)
  fill(pen, Area { ..area, top: area.top + 3.0, right: area.left + 3.0 }, colors.shadow)
}

// Behind the court there's a room on the roof, and beside that a mat to sleep on.
fn upper_room(pen: Pen, home: House, id: Size) {
  back = if home.doorstep.y < home.court.top {
    Area { ..home.plot, top: home.court.bottom + 6.0 }
  } else {
    Area { ..home.plot, bottom: home.court.top - 6.0 }
  }

  share = between(0.4, 0.62, id, 1)
  (edge, wall, mat) = if roll(2, id, 2) == 0 {
    (0.0, share, 0.82)
  } else {
    (1.0, 1.0 - share, 0.18)
  }

  storey(pen, back.part(edge, 0.0, wall, 1.0), roofs[roll(4, id, 3)], 2.5)
  reed_mat(pen, Area(back.spot(mat, 0.5).moved(-6.0, -4.5), back.spot(mat, 0.5).moved(6.0, 4.5)))
}

fn reed_mat(pen: Pen, area: Area) {
  fill(pen, area, "#e2cd98")
  for i in 0..5 {
    fill(pen, area.part(F64(i) * 0.2 + 0.07, 0.0, F64(i) * 0.2 + 0.13, 1.0), "#c9b078")
  }
}

// A corner house has a second court, with a tree or a well of its own.
fn wing(pen: Pen, home: House, id: Size) {
  garden = Area {
    ..home.court,
    left: home.court.right + between(16.0, 36.0, id, 4),
    right: home.plot.right - 14.0,
  }

  sunken(pen, garden, "#e6d5ab")
  if roll(3, id, 5) == 0 {
    well(pen, garden.spot(0.6, 0.55))
  } else {
    tree(pen, garden.spot(0.6, 0.5), id)
  }

  for down in [0.3, 0.55, 0.8] { wares(pen, garden.spot(0.15, down), home.trade) }
}

// A basket of whatever the household works with.
fn wares(pen: Pen, at: Point, trade: Trade) {
  disc(pen, at.moved(0.9, 0.9), 3.6, colors.shadow)
  disc(pen, at, 3.6, "#d6ad7b")
  disc(pen, at, 2.3, colors.of(trade.waste).css())
  if close_up.shows(pen) { close_up.dapple(pen, at, 2.2, "rgb(255 255 255 / 0.45)") }
}

fn well(pen: Pen, at: Point) {
  disc(pen, at.moved(1.5, 1.5), 10.0, colors.shadow)
  disc(pen, at, 10.0, colors.brick)
  disc(pen, at, 7.0, "#5d9d9d")
  disc(pen, at.moved(0.9, 0.9), 5.6, colors.deep_water)
}

pub fn tree(pen: Pen, at: Point, seed: Int) {
  for (shift, radius, color) in [
    (3.5, 9.5, "#cdbd94"), (0.0, 9.5, "#8ba56c"), (-1.8, 6.0, "#a6bb80"),
  ] {
    disc(pen, at.moved(shift, shift), radius, color)
    for bough in 0..6 {
      (angle, reach) = (F64(bough + seed), between(6.0, 11.0, seed, bough))
      disc(pen, at.moved(angle.cos() * reach + shift, angle.sin() * reach + shift), radius, color)
    }
  }

  if close_up.shows(pen) { close_up.dapple(pen, at, 15.0, "#c1d09a") }
}

pub fn great_bath(pen: Pen) {
  storey(pen, bath_house, roofs[0], 6.0)
  cloister = bath_house.part(0.05, 0.08, 0.56, 0.92)
  sunken(pen, cloister, colors.paving)
  for i in 0..=8 {
    along = 0.1 + 0.1 * F64(i)
    for (across, down) in [(along, 0.1), (along, 0.9), (0.1, along), (0.9, along)] {
      pillar = cloister.spot(across, down)
      storey(pen, Area(pillar, pillar).grown(3.0), colors.dark_brick, 2.0)
    }
  }

  pool = cloister.part(0.24, 0.19, 0.76, 0.81)
  sunken(pen, pool, "#b4dcd4")
  fill(pen, pool.grown(-10.0), colors.deep_water)
  for step in [-5.0, -10.0] { outline(pen, pool.grown(step), "#9ccfc9", 1.5) }
  for i in 0..8 {
    (left, top) = (0.63 + 0.17 * F64(i % 2), 0.08 + 0.15 * F64(i / 2))
    sunken(pen, bath_house.part(left, top, left + 0.13, top + 0.11), colors.paving)
  }

  sunken(pen, bath_house.part(0.63, 0.7, 0.93, 0.92), "#e6d5ab")
  well(pen, bath_house.spot(0.7, 0.81))
  tree(pen, bath_house.spot(0.85, 0.81), 1)
}
