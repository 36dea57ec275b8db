// Everything that's in the drains. Only this file can change it, so its claims hold for the page.
import ./calendar { Time }
import ./clog { Clog, Corner, Layer }
import ./drains { Drains }
import ./loosening { Loosening, haste_for, loosened }
import ./speck { Speck }
import ./sweeping { Source, Sweeping, copies }
import ./things { Cause, Thing }

pub type Flow {
  pub readonly drains: Drains,
  pub readonly now: Time = 0,
  pub readonly sweepings: List<Sweeping> = [],
  // The key is the corner's junction. Some may be clods that have yet to form (`Clog.has_formed`).
  pub readonly clogs: Map<Size, Clog> = Map(),
}
  // Every speck that was swept in is moving, stuck or washed out, and still counts to its own
  // source.
  claim every id, sweeping in @sweepings {
    sweeping.moving.size + stuck_count(@clogs, id) + sweeping.washed_out == sweeping.size
  }
  // Each one of them is in just one place, and there are no others.
  claim every id, sweeping in @sweepings {
    every number: Size {
      copies(sweeping.moving, number)
          + copies_stuck(@clogs, id, number)
          + copies(sweeping.in_river, number)
        == if number < sweeping.size { 1 } else { 0 }
    }
  }
  claim every sweeping in @sweepings { sweeping.washed_out == sweeping.in_river.size }
  // A house is never blamed for a speck in a clog that its water doesn't pass.
  claim every junction, clog in @clogs {
    every layer in clog.layers {
      layer.sweeping < @sweepings.size
        and @drains.leads(@sweepings[layer.sweeping].source.yard, junction)
    }
  }
  claim every junction, clog in @clogs { clog.corner.junction == junction }
  claim every sweeping in @sweepings { sweeping.source.yard < @drains.junctions.size }

pub spec fn stuck_count(clogs: Map<Size, Clog>, id: Int) -> Int {
  clogs.values().sum(clog => clog.layers.count(layer => layer.sweeping == id))
}

pub spec fn copies_stuck(clogs: Map<Size, Clog>, id: Int, number: Int) -> Int {
  clogs.values().sum(clog => copies_in(clog.layers, id, number))
}

spec fn copies_in(layers: [Layer], id: Int, number: Int) -> Int {
  layers.count(layer => layer.sweeping == id and layer.number == number)
}

// Each of these specks really went down a drain.
pub spec fn were_swept(layers: [Layer], sweepings: [Sweeping]) -> Bool {
  every layer in layers {
    layer.sweeping < sweepings.size and layer.number < sweepings[layer.sweeping].size
  }
}

// Nobody's sweeping has been put down to another house, material or day, or has changed in size.
pub spec fn keeps_sources(before: [Sweeping], after: [Sweeping]) -> Bool {
  after.size == before.size and every id, sweeping in before {
    after[id].source == sweeping.source and after[id].size == sweeping.size
  }
}

// Each clog is still there, with its corner, its cause and all its old layers at the bottom.
pub spec fn keeps_layers(before: Map<Size, Clog>, after: Map<Size, Clog>) -> Bool {
  every junction, clog in before {
    after.get(junction) is some(grown)
      and grown.corner == clog.corner
      and grown.cause == clog.cause
      and grown.layers.size >= clog.layers.size
      and every depth, layer in clog.layers { grown.layers[depth] == layer }
  }
}

pub spec fn have_arrived_by(clogs: Map<Size, Clog>, time: Int) -> Bool {
  every _, clog in clogs {
    every layer in clog.layers { layer.arrived <= time }
  }
}

pub proof fn stuck_were_swept(flow: Flow, junction: Size) {
  require flow.clogs.has(junction)
  claim were_swept(flow.clogs[junction].layers, flow.sweepings)

  prove every layer in flow.clogs[junction].layers {
    layer.number < flow.sweepings[layer.sweeping].size
  } by {
    stuck_is_counted(flow, junction, layer)
  }
}

proof fn stuck_is_counted(flow: Flow, junction: Size, layer: Layer) {
  require flow.clogs.get(junction) is some(clog) and clog.layers.has(layer)
  claim copies_stuck(flow.clogs, layer.sweeping, layer.number) >= 1
  claim layer.sweeping < flow.sweepings.size and layer.number < flow.sweepings[layer.sweeping].size
}

pub fn Flow.new(take drains: Drains) -> Flow { Flow { drains } }

pub fn Flow.sweep_in(edit self, source: Source, take specks: List<Speck>) {
  proved require source.yard < @drains.junctions.size
  proved require every number, speck in specks { speck.number == number }
  claim @sweepings == old @sweepings + [Sweeping { source, size: specks.size, moving: specks }]
  claim identical(self, Flow { ..old self, sweepings: @sweepings })

  @sweepings.push(Sweeping { source, size: specks.size, moving: specks })
}

// Time never runs backward, since that would carry every speck uphill.
pub fn Flow.run_until(edit self, time: Time) {
  claim identical(self, Flow { ..old self, now: max(old @now, time), sweepings: @sweepings })
  claim keeps_sources(old @sweepings, @sweepings)
  claim every id, sweeping in old @sweepings {
    @sweepings[id].moving == sweeping.moving.filter(speck => speck.height_at(@now) > 0)
  }

  @now = max(@now, time)
  for edit sweeping in @sweepings { sweeping.wash_out(@now) }
}

// Nothing is stuck at the corner, and no lost thing lies there. So it has no clog, or just a clod
// that has yet to form.
pub spec fn Flow.is_clear(self, junction: Size) -> Bool {
  if @clogs.get(junction) is some(clog) { clog.layers.is_empty() and clog.cause is not :lost(_) }
}

// Every clog starts here, so none can take the place of a speck or a lost thing.
fn Flow.start_clog(edit self, corner: Corner, cause: Cause) {
  proved require @is_clear(corner.junction)

  @clogs[corner.junction] = Clog(corner, cause)
}

// Starts a clog that comes about by itself, from a lost thing or a clod. These never take another's
// place, so the corner must have no clog at all.
pub fn Flow.block(edit self, corner: Corner, cause: Cause) -> ignorable Bool {
  claim result == not (old @clogs).has(corner.junction)
  claim if result {
    @clogs.get(corner.junction) is some(clog)
      and clog.corner == corner
      and clog.cause == cause
      and clog.layers.is_empty()
  }

  claim every junction, clog in old @clogs { @clogs.get(junction) == clog }
  claim every junction, _ in @clogs { junction == corner.junction or (old @clogs).has(junction) }
  claim identical(self, Flow { ..old self, clogs: @clogs })

  if @clogs.has(corner.junction) { return false }
  @start_clog(corner, cause)
  true
}

// Starts a clog with a visitor's find, at any clear corner. They can't see a clod that has yet to
// form, so that gives way.
pub fn Flow.drop_in(edit self, thing: Thing, corner: Corner) -> Bool {
  claim result == old @is_clear(corner.junction)
  claim has_only_dropped(old self, self, corner)
  claim if result {
    @clogs.get(corner.junction) is some(clog)
      and clog.corner == corner
      and clog.cause == :lost(thing)
  } else {
    identical(self, old self)
  }

  if @clogs.get(corner.junction) is some(clog) and clog.has_formed() { return false }
  @start_clog(corner, :lost(thing))
  true
}

// No speck has moved, and only a clear corner has changed.
pub spec fn has_only_dropped(before: Flow, after: Flow, corner: Corner) -> Bool {
  identical(after, Flow { ..before, clogs: after.clogs })
    and (every junction, clog in before.clogs {
      after.clogs.get(junction) == clog
        or (junction == corner.junction and before.is_clear(junction))
    })
    and every junction, clog in after.clogs {
      before.clogs.get(junction) == clog or (junction == corner.junction and clog.layers.is_empty())
    }
}

// Moves a speck to the top of a clog. It's refused unless the speck really comes down to the clog's
// face at the time that it's said to arrive, and isn't past it already.
pub fn Flow.lodge(edit self, junction: Size, layer: Layer) -> ignorable Bool {
  claim result == old @can_lodge(junction, layer)
  claim keeps_sources(old @sweepings, @sweepings)
  claim identical(self, Flow { ..old self, sweepings: @sweepings, clogs: @clogs })
  claim every other, _ in @clogs { (old @clogs).has(other) }
  claim every other, clog in old @clogs {
    @clogs.get(other) is some(after)
      and after.corner == clog.corner
      and after.cause == clog.cause
      and after.layers
        == if result and other == junction { clog.layers + [layer] } else { clog.layers }
  }

  claim if not result { @sweepings == old @sweepings }
  claim every time: Time {
    if layer.arrived <= time and have_arrived_by(old @clogs, time) { have_arrived_by(@clogs, time) }
  }

  // The speck was moving, and settling doesn't lift it.
  claim if result {
    (old @clogs).get(junction) is some(clog)
      and any speck in (old @sweepings)[layer.sweeping].moving {
        speck.number == layer.number
          and speck.height_at(layer.arrived) <= clog.face() <= speck.height_at(@now)
      }
  }

  // No other speck stops moving, and those that go on are just as they were.
  claim every id, sweeping in old @sweepings {
    @sweepings[id].in_river == sweeping.in_river and every speck in sweeping.moving {
      @sweepings[id].moving.has(speck) or (id, speck.number) == (layer.sweeping, layer.number)
    }
  }

  claim every id, sweeping in @sweepings {
    every speck in sweeping.moving { (old @sweepings)[id].moving.has(speck) }
  }

  edit clog = @clogs.get(junction) else return false
  edit sweeping = @sweepings.get(layer.sweeping) else return false
  at = sweeping.moving.find(layer.speck) else return false
  if not @drains.passes(sweeping.source.yard, junction) { return false }
  if layer.speck.height_at(@now) < clog.face() { return false }
  if not clog.add(layer) { return false }
  _ = sweeping.moving.swap_remove(at)
  true
}

pub spec fn Flow.can_lodge(self, junction: Size, layer: Layer) -> Bool {
  @clogs.get(junction) is some(clog)
    and @sweepings.get(layer.sweeping) is some(sweeping)
    and sweeping.moving.has(layer.speck)
    and @drains.leads(sweeping.source.yard, junction)
    and clog.face() <= layer.speck.height_at(@now)
    and clog.would_take(layer)
}

// Takes a clog away, and sets each of its specks moving from just where it lay.
pub fn Flow.pluck(edit self, junction: Size) {
  claim keeps_sources(old @sweepings, @sweepings)
  claim identical(self, Flow { ..old self, sweepings: @sweepings, clogs: @clogs })
  claim every other, _ in @clogs { other != junction and (old @clogs).has(other) }
  claim every other, clog in old @clogs { other == junction or @clogs.get(other) == clog }
  claim has_set_loose(old self, self, junction)

  // Those that were already moving are just as they were.
  claim every id, sweeping in old @sweepings {
    @sweepings[id].in_river == sweeping.in_river
      and every speck in sweeping.moving { @sweepings[id].moving.has(speck) }
  }

  clog = @clogs.swap_remove(junction) else return
  loosen(
    clog,
    Loosening { deed: :pluck, from: 0, to: clog.layers.size, time: @now },
    edit @sweepings,
  )
}

// Every speck of the clog that was at this junction is moving, from just where it lay.
pub spec fn has_set_loose(before: Flow, after: Flow, junction: Size) -> Bool {
  if before.clogs.get(junction) is some(clog) {
    how = Loosening { deed: :pluck, from: 0, to: clog.layers.size, time: before.now }
    haste = haste_for(clog, how, before.sweepings)
    every depth, layer in clog.layers {
      after.sweepings.get(layer.sweeping) is some(sweeping)
        and sweeping.moving.has(loosened(clog, depth, how, haste))
    }
  }
}

// Sets a clog's layers from `from` up to `to` moving, and closes the gap.
pub fn Flow.rake(edit self, junction: Size, from: Size, to: Size) {
  proved require @clogs.get(junction) is some(clog) and from <= to <= clog.layers.size
  claim identical(self, Flow { ..old self, sweepings: @sweepings, clogs: @clogs })
  claim every other, _ in @clogs { (old @clogs).has(other) }
  claim has_raked(old self, self, junction, from, to)
  claim if have_arrived_by(old @clogs, @now) { have_arrived_by(@clogs, @now) }

  edit clog = @clogs[junction]
  loosen(clog, Loosening { deed: :rake, from, to, time: @now }, edit @sweepings)
  clog.take_out(from, to)
}

// Just those layers have come loose. The clog has all its others, in the order that it had them,
// and the other clogs are as they were.
pub spec fn has_raked(before: Flow, after: Flow, junction: Size, from: Size, to: Size) -> Bool {
  how = Loosening { deed: :rake, from, to, time: before.now }
  before.clogs.get(junction) is some(clog)
    and has_loosened(clog, how, to, before.sweepings, after.sweepings)
    and after.clogs.get(junction) is some(rest)
    and rest.corner == clog.corner
    and rest.cause == clog.cause
    and rest.layers == clog.layers[..from] + clog.layers[to..]
    and every other, was in before.clogs { other == junction or after.clogs.get(other) == was }
}

fn loosen(clog: Clog, how: Loosening, edit sweepings: List<Sweeping>) {
  proved require how.from <= how.to <= clog.layers.size
  claim has_loosened(clog, how, how.to, old sweepings, sweepings)

  haste = haste_for(clog, how, sweepings)
  for depth in how.from..how.to {
    invariant has_loosened(clog, how, depth, old sweepings, sweepings)

    sweepings[clog.layers[depth].sweeping].moving.push(loosened(clog, depth, how, haste))
  }
}

// Of the layers that are giving way, those under `reached` have gone back to their own sweepings,
// and nothing else has changed.
spec fn has_loosened(
  clog: Clog,
  how: Loosening,
  reached: Size,
  before: [Sweeping],
  after: [Sweeping],
) -> Bool {
  how.from <= reached <= how.to <= clog.layers.size
    and keeps_sources(before, after)
    and (every depth in how.from..reached {
      id = clog.layers[depth].sweeping
      haste = haste_for(clog, how, before)
      id < after.size and after[id].moving.has(loosened(clog, depth, how, haste))
    })
    and every id, sweeping in before {
      freed = clog.layers[how.from..reached]
      after[id].moving.size == sweeping.moving.size + freed.count(layer => layer.sweeping == id)
        and after[id].washed_out == sweeping.washed_out
        and after[id].in_river == sweeping.in_river
        and (every number: Size {
          copies(after[id].moving, number)
            == copies(sweeping.moving, number) + copies_in(freed, id, number)
        })
        and every speck in sweeping.moving { after[id].moving.has(speck) }
    }
}
