// Sees that caked specks have somewhere to lodge. After a pluck or a rake, and when a clog fills
// up, they need a berth: the nearest corner below that has room. If it has no clog, it gets a clod.
import ./calendar { Time }
import ./clog { Clog, Corner }
import ./flow { Flow, has_raked, has_set_loose, have_arrived_by, keeps_sources }
import ./silting

// The corner is below the junction and has room, and a caked speck from that way has yet to pass
// it.
spec fn could_lodge(flow: Flow, junction: Size, corner: Corner) -> Bool {
  depth = flow.clogs.get(corner.junction)?.layers.size else 0
  corner.junction != junction
    and flow.drains.leads(junction, corner.junction)
    and depth < corner.room
    and any sweeping in flow.sweepings {
      flow.drains.leads(sweeping.source.yard, junction) and any speck in sweeping.moving {
        speck.caked_by is not none
          and speck.freed_from != corner.junction
          and speck.height_at(flow.now) > corner.foot + depth * corner.rise
      }
    }
}

// If the caked specks that go by this junction could lodge further down, a clog is waiting there.
pub spec fn has_berth(flow: Flow, junction: Size, corners: [Corner]) -> Bool {
  if any corner in corners { could_lodge(flow, junction, corner) } {
    any corner in corners {
      could_lodge(flow, junction, corner) and flow.clogs.has(corner.junction)
    }
  }
}

spec fn is_new_clod(clog: Clog, corners: [Corner]) -> Bool {
  clog.cause is :clod and clog.layers.is_empty() and corners.has(clog.corner)
}

spec fn has_only_left_clods(before: Flow, after: Flow, corners: [Corner]) -> Bool {
  identical(after.drains, before.drains)
    and after.now == before.now
    and identical(after.sweepings, before.sweepings)
    and (every junction, clog in before.clogs { after.clogs.get(junction) == clog })
    and every junction, clog in after.clogs {
      before.clogs.has(junction) or is_new_clod(clog, corners)
    }
}

// Plucks a clog, and returns the corner where some of it will lodge.
pub fn pluck(edit flow: Flow, junction: Size, corners: [Corner]) -> Corner? {
  claim identical(flow.drains, old flow.drains) and flow.now == old flow.now
  claim keeps_sources(old flow.sweepings, flow.sweepings)
  claim not flow.clogs.has(junction) and has_set_loose(old flow, flow, junction)
  claim every other, clog in old flow.clogs { other == junction or flow.clogs.get(other) == clog }
  claim every other, clog in flow.clogs {
    (old flow.clogs).get(other) == clog or is_new_clod(clog, corners)
  }

  claim if (old flow.clogs).has(junction) { has_berth(flow, junction, corners) }

  if not flow.clogs.has(junction) { return none }
  flow.pluck(junction)
  pass_on(edit flow, junction, corners)
}

// Rakes out some of a clog's layers, and sees that the caked ones have somewhere to lodge.
pub fn rake(edit flow: Flow, junction: Size, from: Size, to: Size, corners: [Corner]) {
  proved require flow.clogs.get(junction) is some(clog) and from <= to <= clog.layers.size
  proved require junction < flow.drains.junctions.size
  claim never panics
  claim identical(flow.drains, old flow.drains) and flow.now == old flow.now
  claim has_raked(old flow, flow, junction, from, to)
  claim if have_arrived_by(old flow.clogs, flow.now) { have_arrived_by(flow.clogs, flow.now) }
  claim every other, clog in flow.clogs {
    match (old flow.clogs).get(other) {
      some(was) => clog.corner == was.corner and clog.cause == was.cause
      none => is_new_clod(clog, corners)
    }
  }

  claim has_berth(flow, junction, corners)

  flow.rake(junction, from, to)
  pass_on(edit flow, junction, corners)
}

pub fn full_clogs(flow: Flow) -> List<Size> {
  claim every junction: Size {
    result.has(junction) == (flow.clogs.get(junction) is some(clog) and clog.is_full())
  }

  flow.clogs.keys().filter(junction => flow.clogs.get(junction) is some(clog) and clog.is_full())
}

// When the next clog fills up that could overflow to a new clod, or else `until`.
//
// Each clog is asked by itself, which would go wrong if one counted on a speck that another catches
// first. So `until` must be no more than the town's longest step away. That's too short for a fresh
// speck to get from one clog to the next. Old silt is faster, but it slips past the corner that it
// left. So if two clogs could catch it, the second is the Great Drain's, which has nowhere to
// overflow to and isn't asked.
pub fn next_filling(flow: Flow, until: Time, corners: [Corner]) -> Time {
  proved require flow.now < until
  claim flow.now < result <= until

  var first = until
  for junction, clog in flow.clogs {
    below = corners.filter(corner => flow.drains.passes(junction, corner.junction))
    if below.all(corner => flow.clogs.has(corner.junction)) { continue }
    filled = silting.fills_at(clog, flow, first) else continue
    if flow.now < filled { first = filled }
  }

  first
}

// When a clog fills up, the caked specks that it has no room for go on to the next corner.
pub fn overflow(edit flow: Flow, were_full: [Size], corners: [Corner]) {
  proved require every junction, _ in flow.clogs { junction < flow.drains.junctions.size }
  claim never panics
  claim has_only_left_clods(old flow, flow, corners)
  claim every junction, clog in old flow.clogs {
    if clog.is_full() and not were_full.has(junction) { has_berth(flow, junction, corners) }
  }

  full = full_clogs(flow)
  for at, junction in full {
    invariant has_only_left_clods(old flow, flow, corners)
    invariant every done in full[..at] { were_full.has(done) or has_berth(flow, done, corners) }

    if not were_full.has(junction) { pass_on(edit flow, junction, corners) }
  }
}

// Returns the next corner where the caked specks that go by this junction could lodge. If it has
// no clog, a clod is left there for them to cling to.
fn pass_on(edit flow: Flow, junction: Size, corners: [Corner]) -> ignorable Corner? {
  claim has_only_left_clods(old flow, flow, corners)
  claim flow.clogs.has(junction) == (old flow.clogs).has(junction)
  claim has_berth(flow, junction, corners)
  claim every other: Size {
    if has_berth(old flow, other, corners) { has_berth(flow, other, corners) }
  }

  corner = try next_berth(flow, junction, corners)
  flow.block(corner, :clod)
  corner
}

// Of two corners on one way down, the nearer has the higher junction.
fn next_berth(flow: Flow, junction: Size, corners: [Corner]) -> Corner? {
  claim if result is some(next) { corners.has(next) and could_lodge(flow, junction, next) }
  claim every corner in corners {
    if could_lodge(flow, junction, corner) {
      result is some(next) and corner.junction <= next.junction
    }
  }

  corners.filter(corner => is_bound_for(corner, flow, junction)).max_by(corner => corner.junction)
}

// Whether any caked speck could lodge at this corner by way of the junction.
fn is_bound_for(corner: Corner, flow: Flow, junction: Size) -> Bool {
  claim result == could_lodge(flow, junction, corner)

  depth = flow.clogs.get(corner.junction)?.layers.size else 0
  if corner.junction == junction or depth >= corner.room { return false }
  if not flow.drains.passes(junction, corner.junction) { return false }
  face = corner.height_of(depth)
  flow.sweepings.any(sweeping => {
    flow.drains.passes(sweeping.source.yard, junction) and sweeping.moving.any(speck => {
      speck.caked_by is not none
        and speck.freed_from != corner.junction
        and speck.height_at(flow.now) > face
    })
  })
}
