import ./calendar { Time }
import ./drains { Height, max_height }
import ./speck {
  Arrival, Instant, Speck, arrivals_compare_exactly, dates_keep_order, order_is_transitive,
}
import ./things { Cause, Upset }

// A place where a drain turns and things can catch. A clog there builds upstream from `foot`, by
// `rise` for each speck, until it holds `room` of them. It catches `grip` in every hundred.
pub data Corner { name: Text, junction: Size, foot: Height, rise: u16, room: u16, grip: u8 = 100 }
  where rise > 0 and foot + Int(room) * rise <= max_height

// One stuck speck, as it was on its way down. Its number is kept beside it, since looking that up
// doubles the time that a clog takes to paint. `landed` is the height at which it came to rest.
pub data Layer { sweeping: Size, number: Size, speck: Speck, arrived: Time, landed: Height }
  where number == speck.number

pub fn Layer.new(sweeping: Size, speck: Speck, arrived: Time, landed: Height) -> Layer {
  Layer { sweeping, number: speck.number, speck, arrived, landed }
}

pub type Clog {
  pub readonly corner: Corner,
  pub readonly cause: Cause,
  pub readonly layers: List<Layer> = [],
}
  claim @layers.size <= @corner.room
  // What's plucked loose goes down the street, and doesn't settle back where it was.
  claim every layer in @layers { layer.speck.freed_from != @corner.junction }
  // Only old silt clings to a clod.
  claim every layer in @layers { @cause != :clod or layer.speck.caked_by is not none }
  // No speck lies under one that arrived before it.
  claim every upper in 0..@layers.size {
    every lower in 0..upper { @layers[lower].arrived <= @layers[upper].arrived }
  }
  // Each is dated by the millisecond in which it landed, and lies no higher than it did then.
  claim every layer in @layers { layer.came_at().rounds_up_to(layer.arrived) }
  claim every depth, layer in @layers { @corner.foot + depth * @corner.rise <= layer.landed }
  // None landed before one under it did, even within one millisecond.
  claim every upper in 0..@layers.size {
    every lower in 0..upper { @layers[lower].came_at().is_by(@layers[upper].came_at()) }
  }

pub spec fn Layer.came_at(self) -> Instant { @speck.instant_at(@landed) }

pub fn Clog.new(corner: Corner, cause: Cause) -> Clog { Clog { corner, cause } }

pub fn Corner.height_of(self, depth: Size) -> Height {
  require depth <= @room

  @foot + depth * @rise
}

// The height at which the next speck would come to rest.
pub fn Clog.face(self) -> Height { @corner.height_of(@layers.size) }

// Caked specks need something to cling to, so an empty clod is left at the corner that they're
// bound for. It's among the clogs from then on, since only a clog can catch a speck. But until the
// first one comes, which may be never, it has yet to form. To a visitor its corner is still clear.
pub fn Clog.has_formed(self) -> Bool { @cause is :lost(_) or not @layers.is_empty() }

pub fn Clog.is_full(self) -> Bool { @layers.size == @corner.room }

// What a clod with these layers is put down to. There's nothing to say until a speck has come.
pub fn upset_behind(layers: [Layer]) -> Upset? {
  claim if result is some(upset) {
    any layer in layers { layer.speck.caked_by == upset }
  }

  layers.first()?.speck.caked_by
}

// Lays a speck on top, unless there's no room, it came loose from this corner, it can't cling, it's
// misplaced or misdated, or it had gone by its place before the top one came to rest.
pub fn Clog.add(edit self, layer: Layer) -> Bool {
  claim result == old @would_take(layer)
  claim @layers == if result { old @layers + [layer] } else { old @layers }
  claim @corner == old @corner and @cause == old @cause

  if @is_full() or layer.speck.freed_from == @corner.junction { return false }
  if @cause is :clod and layer.speck.caked_by is none { return false }
  arrival = layer.speck.arrival_at(@face())
  if layer.landed != @face() or arrival.time != layer.arrived { return false }
  if @layers.last() is some(top) {
    proof arrivals_compare_exactly(layer.speck, @face(), top.speck, top.landed)
    if arrival.is_before(top.speck.arrival_at(top.landed)) { return false }
    spec came = layer.came_at()
    proof dates_keep_order(top.came_at(), top.arrived, came, layer.arrived)

    // It's no sooner than the top one, so it's no sooner than any.
    prove every under in @layers { under.came_at().is_by(came) } by {
      // The top one is the link between them.
      order_is_transitive(under.came_at(), top.came_at(), came)
    }
  }

  @layers.push(layer)
  true
}

pub spec fn Clog.would_take(self, layer: Layer) -> Bool {
  came = layer.came_at()
  @layers.size < @corner.room
    and layer.landed == @corner.foot + @layers.size * @corner.rise
    and layer.speck.freed_from != @corner.junction
    and (@cause != :clod or layer.speck.caked_by is not none)
    and came.rounds_up_to(layer.arrived)
    and every under in @layers { under.came_at().is_by(came) }
}

// Takes out the layers from `from` up to `to`, and those above them slide down.
pub fn Clog.take_out(edit self, from: Size, to: Size) {
  proved require from <= to <= @layers.size
  claim @layers == (old @layers)[..from] + (old @layers)[to..]
  claim @corner == old @corner and @cause == old @cause

  @layers.remove_range(from, to)
}
