// A small set of drains to work sums on by hand. Two lanes join a main drain that has a bend.
import ./clog { Corner }
import ./drains { Drains, Height, outfall }
import ./flow { Flow }
import ./geometry { Point }
import ./speck { Pace, Speck }
import ./sweeping { Material, Source }

pub const bend = Corner { name: "Bend", junction: 1, foot: 118_000, rise: 10, room: 1000 }
pub const mouth = Corner { name: "Mouth", junction: 3, foot: 446_000, rise: 10, room: 600 }
pub const north_yard = 4
pub const south_yard = 5

pub fn two_lanes() -> Flow {
  var drains = Drains(Point(0.0, 0.0))
  fork = drains.lay(Point(2.0, 0.0), drains.lay(Point(1.0, 0.0), outfall, :main), :main)
  _ = drains.lay(Point(2.0, -9.0), drains.lay(Point(2.0, -1.0), fork, :lane), :lane)
  _ = drains.lay(Point(2.0, 9.0), fork, :lane)
  Flow(drains)
}

pub fn source(yard: Size, material: Material = :ash, day: Int = 1) -> Source {
  Source { house: yard - north_yard, yard, material, day }
}

pub fn speck(number: Size, start_height: Height, pace: Pace = 100) -> Speck {
  Speck { number, started: 0, start_height, pace }
}

pub fn numbers_stuck_at(flow: Flow, corner: Corner) -> List<Size> {
  clog = flow.clogs.get(corner.junction) else panic("the corner has no clog")
  clog.layers.map(layer => layer.number)
}

// When a speck that kept going would be at this height, with the fraction of a millisecond.
pub fn moment_at(watched: Speck, height: Int) -> F64 {
  F64(watched.started) + F64(watched.start_height - height) / F64(watched.pace)
}
