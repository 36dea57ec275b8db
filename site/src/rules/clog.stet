import ./calendar { Time }
import ./drains { Height }
import ./speck { Speck, usual_pace }
import ./things { Cause }

// A place where a drain turns and things can catch. A clog there builds upstream from `foot`, by
// `rise` for each speck, until it holds `room` of them. It catches `grip` in every hundred.
pub data Corner { name: Text, junction: Size, foot: Height, rise: u16, room: u16, grip: u8 = 100 }

// One stuck speck.
pub data Layer { sweeping: Size, number: Size, arrived: Time }

pub type Clog {
  pub readonly corner: Corner,
  pub readonly cause: Cause,
  pub readonly layers: List<Layer> = [],
}
  // No speck lies under one that arrived before it.
  claim every upper in 0..@layers.size {
    every lower in 0..upper { @layers[lower].arrived <= @layers[upper].arrived }
  }
  claim @layers.size <= @corner.room

pub fn Clog.new(corner: Corner, cause: Cause) -> Clog { Clog { corner, cause } }

pub fn Corner.height_of(self, layer: Size) -> Int { @foot + layer * @rise }

// The height at which the next speck would come to rest.
pub fn Clog.face(self) -> Int { @corner.height_of(@layers.size) }

pub fn Clog.is_full(self) -> Bool { @layers.size == @corner.room }

// Lays a speck on top, unless there's no room or a later one is already there.
pub fn Clog.add(edit self, layer: Layer) -> Bool {
  claim result == old (not @is_full() and every under in @layers { under.arrived <= layer.arrived })
  claim @layers == if result { old @layers + [layer] } else { old @layers }
  claim @corner == old @corner and @cause == old @cause

  if @is_full() { return false }
  if @layers.last() is some(top) and top.arrived > layer.arrived { return false }
  @layers.push(layer)
  true
}

// The speck that a layer becomes when the clog gives way. The water that was held back hurries the
// oldest layers most, so the stripes draw out in order and don't slide off in a lump.
pub fn Clog.loosened(self, depth: Size, now: Time) -> Speck {
  require depth < @layers.size
  claim result.number == @layers[depth].number
  claim result.height_at(now) == @corner.height_of(depth)

  Speck {
    number: @layers[depth].number,
    started: now,
    start_height: @corner.height_of(depth),
    pace: usual_pace + 2 * usual_pace * (@layers.size - depth) / @layers.size,
    is_caked: depth % 3 == 0,
  }
}
