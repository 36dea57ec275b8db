// The life of the city: days pass, houses sweep, and things are lost and found.
import ./calendar { Time, end_of_time, hour, next_dawn }
import ./chores { Chore, fastest_pace, is_at_home, lowest_start }
import ./city { city, corner_named }
import ./clog { Clog, Corner }
import ./diary { Stripe }
import ./flow {
  Flow, has_only_dropped, has_raked, has_set_loose, have_arrived_by, keeps_layers, keeps_sources,
  stuck_were_swept, were_swept,
}
import ./lodging { has_berth }
import ./old_diary { OldDiary }
import ./silting
import ./sweeping { Sweeping }
import ./things { Thing }

// Visitors come when the drains have filled, and the first clogs have a week or so to tell.
const opening_time = calendar.start_of(13) + 4 * hour

// No speck can get from its yard to a clog this quickly, so none is swept in too late to be caught.
// `sweep` has the claim. `lodging.next_filling` counts on a step being this short, too.
const longest_step = 4 * hour

// For each house, the top of the highest clog that its water could ever meet.
const highest_clogs: List<Int> = city.houses.map(house => {
  passed = city.corners.filter(corner => city.drains.passes(house.yard, corner.junction))
  passed.map(corner => corner.height_of(corner.room)).max() else 0
})

data Loss { thing: Thing, day: Int, corner: Corner }

const losses: List<Loss> = [
  Loss { thing: :seal, day: 1, corner: corner_named("Scribes' Lane") },
  Loss { thing: :wheel, day: 7, corner: corner_named("Carters' Lane") },
  Loss { thing: :bangle, day: 3, corner: corner_named("Goat Lane") },
  Loss { thing: :die, day: 5, corner: corner_named("Fish Lane") },
  Loss { thing: :weight, day: 9, corner: corner_named("Granary Street") },
  Loss { thing: :whistle, day: 10, corner: corner_named("Smoke Lane") },
  Loss { thing: :bead, day: 16, corner: corner_named("Dancers' Lane") },
  Loss { thing: :comb, day: 22, corner: corner_named("Sparrow Lane") },
]

pub type Town {
  pub readonly flow: Flow,
  // They're in the order of their plucks and rakes, and each one's number is its place here.
  pub readonly old_diaries: List<OldDiary> = [],
  losses_to_come: List<Loss> = losses,
}
  claim identical(@flow.drains, city.drains)
  claim every _, clog in @flow.clogs { city.corners.has(clog.corner) }
  claim every loss in @losses_to_come { city.corners.has(loss.corner) }
  // Every sweeping went in at the yard of the house that it's put down to.
  claim every sweeping in @flow.sweepings { is_at_home(sweeping.source) }
  // No speck is stuck before it has arrived.
  claim have_arrived_by(@flow.clogs, @flow.now)
  claim every kept in @old_diaries { were_swept(kept.layers, @flow.sweepings) }

// What was swept and what was laid are still as they were, though there may be more of both.
spec fn keeps_the_past(before: Flow, after: Flow) -> Bool {
  before.sweepings.size <= after.sweepings.size
    and keeps_sources(before.sweepings, after.sweepings[..before.sweepings.size])
    and keeps_layers(before.clogs, after.clogs)
}

pub fn Town.new() -> Town { Town { flow: Flow(city.drains) } }

pub fn at_opening() -> Town {
  claim never panics
  claim terminates

  var town = Town()
  town.run_for(opening_time)
  town
}

pub fn Town.run_for(edit self, span: Time) {
  claim never panics
  claim terminates
  claim @flow.now == min(old @flow.now + span, end_of_time)
  claim keeps_the_past(old @flow, @flow)
  claim identical(@old_diaries, old @old_diaries)

  end = min(@flow.now + span, end_of_time)
  while @flow.now < end {
    invariant @flow.now <= end and keeps_the_past(old @flow, @flow)

    // A thing is lost at dawn, and a clod is left when a clog fills. A step ends at each of those,
    // so that neither waits for the end of a frame.
    until = min(min(@flow.now + longest_step, next_dawn(@flow.now)), end)
    @step(lodging.next_filling(@flow, until, city.corners))
  }
}

fn Town.step(edit self, until: Time) {
  proved require @flow.now <= until <= min(@flow.now + longest_step, next_dawn(@flow.now))
  claim @flow.now == until and keeps_the_past(old @flow, @flow)

  // A clog that fills up doesn't leave the old silt that was bound for it with nowhere to lodge.
  claim every junction, clog in old @flow.clogs {
    if not clog.is_full() and @flow.clogs.get(junction)?.is_full() == true {
      has_berth(@flow, junction, city.corners)
    }
  }

  (since, were_full) = (@flow.now, lodging.full_clogs(@flow))
  @lose_things()
  silting.advance(edit @flow, until)
  do_chores(edit @flow, since)
  lodging.overflow(edit @flow, were_full, city.corners)
}

fn do_chores(edit flow: Flow, since: Time) {
  proved require identical(flow.drains, city.drains)
  proved require flow.now <= since + longest_step
  claim has_only_swept(old flow, flow)

  until = flow.now
  for day in calendar.day_of(since)..=calendar.day_of(until) {
    for chore in chores.on_day(day) {
      if since < chore.time <= until { sweep(edit flow, chore) }
    }
  }
}

spec fn has_only_swept(before: Flow, after: Flow) -> Bool {
  after.now == before.now
    and identical(after.drains, before.drains)
    and identical(after.clogs, before.clogs)
    and before.sweepings.size <= after.sweepings.size
    and every id, sweeping in after.sweepings {
      if id < before.sweepings.size {
        sweeping == before.sweepings[id]
      } else {
        is_at_home(sweeping.source)
      }
    }
}

fn sweep(edit flow: Flow, chore: Chore) {
  proved require identical(flow.drains, city.drains)
  proved require chore.time <= flow.now <= chore.time + longest_step
  claim has_only_swept(old flow, flow)

  // What's recorded is the chore's own house, material, day and specks.
  claim flow.sweepings
    == old flow.sweepings
      + [Sweeping { source: chore.source, size: chore.size, moving: chore.specks() }]

  // The new specks haven't come to any clog yet.
  claim flow.sweepings.last() is some(swept) and every speck in swept.moving {
    speck.height_at(flow.now) > highest_clogs[chore.source.house]
  }

  proof yards_are_distant(chore.source.house)
  flow.sweep_in(chore.source, chore.specks())
}

proof fn yards_are_distant(house: Size) {
  require house < city.houses.size
  claim lowest_start(city.houses[house].yard) - fastest_pace * longest_step > highest_clogs[house]
}

// If a thing's corner has a clog on its day, it's lost once that's gone.
fn Town.lose_things(edit self) {
  claim @flow.now == old @flow.now and keeps_the_past(old @flow, @flow)

  today = calendar.day_of(@flow.now)
  for loss in take replace(edit @losses_to_come, []) {
    is_lost = loss.day <= today and @flow.block(loss.corner, :lost(loss.thing))
    if not is_lost { @losses_to_come.push(loss) }
  }
}

// Returns the corner where some of the clog will lodge.
pub fn Town.pluck(edit self, junction: Size) -> Corner? {
  claim never panics
  claim terminates
  claim @flow.now == old @flow.now and keeps_sources(old @flow.sweepings, @flow.sweepings)
  claim not @flow.clogs.has(junction) and has_set_loose(old @flow, @flow, junction)
  claim if (old @flow.clogs).has(junction) { has_berth(@flow, junction, city.corners) }
  claim every other, clog in old @flow.clogs { other == junction or @flow.clogs.get(other) == clog }

  // Keeping the diary does nothing to the drains.
  claim identical(@flow, plucked(old @flow, junction))

  // A clog that held any specks is kept just as it read, and the earlier ones are as they were.
  claim if (old @flow.clogs).get(junction) is some(clog) and clog.layers.size > 0 {
    @old_diaries.last() is some(kept)
      and identical(@old_diaries, old @old_diaries + [kept])
      and kept.diary == diary.of(clog, old @flow.sweepings)
      and kept.layers == clog.layers
      and kept.freed_at == @flow.now
      and not kept.is_raked()
      and kept.left_behind == 0
  } else {
    identical(@old_diaries, old @old_diaries)
  }

  if @flow.clogs.get(junction) is some(clog) and not clog.layers.is_empty() {
    proof stuck_were_swept(@flow, junction)
    @old_diaries.push(old_diary.of_pluck(clog, diary.of(clog, @flow.sweepings), @flow.now))
  }

  lodging.pluck(edit @flow, junction, city.corners)
}

// The drains after a pluck that keeps no diary. This and `raked` are only for the claims, but a
// spec function can't count on the code that it calls to return.
fn plucked(before: Flow, junction: Size) -> Flow {
  var after = before
  _ = lodging.pluck(edit after, junction, city.corners)
  after
}

// Rakes out the stripe whose first layer is `from`. Returns false if the clog has no such stripe,
// or no other.
pub fn Town.rake(edit self, junction: Size, from: Size) -> Bool {
  claim never panics
  claim terminates
  claim result == (stripe_to_rake(old @flow, junction, from) is not none)
  claim if not result { identical(self, old self) }
  claim @flow.now == old @flow.now

  // Just that stripe comes loose, and it's kept as it read, after the earlier diaries.
  claim if stripe_to_rake(old @flow, junction, from) is some((clog, stripe)) {
    has_raked(old @flow, @flow, junction, stripe.from, stripe.to)
      and has_berth(@flow, junction, city.corners)
      and @old_diaries.last() is some(kept)
      and identical(@old_diaries, old @old_diaries + [kept])
      and kept.diary == diary.of_stripe(clog, stripe)
      and kept.layers == clog.layers[stripe.from..stripe.to]
      and kept.freed_at == @flow.now
      and kept.is_raked()
      and 0 < kept.left_behind
      and kept.left_behind == clog.layers.size - kept.layers.size
  }

  // Keeping the diary does nothing to the drains.
  claim if stripe_to_rake(old @flow, junction, from) is some((_, stripe)) {
    identical(@flow, raked(old @flow, junction, stripe))
  }

  // Raking gives no find, and never leaves a clog bare.
  claim every thing: Thing { @is_found(thing) == old @is_found(thing) }
  claim if result {
    @flow.clogs.get(junction) is some(clog) and clog.layers.size > 0
  }

  stripe = find_stripe(@flow, junction, from) else return false
  proof stuck_were_swept(@flow, junction)
  @old_diaries.push(old_diary.of_rake(@flow.clogs[junction], stripe, @flow.now))
  lodging.rake(edit @flow, junction, stripe.from, stripe.to, city.corners)
  true
}

// The clog's stripe whose first layer is `from`, unless it's the only one.
fn find_stripe(flow: Flow, junction: Size, from: Size) -> Stripe? {
  claim match stripe_to_rake(flow, junction, from) {
    some((_, stripe)) => identical(result, some(stripe))
    none => result is none
  }

  claim if result is some(stripe) {
    flow.clogs.get(junction) is some(clog)
      and stripe.from < stripe.to <= clog.layers.size
      and stripe.size() < clog.layers.size
  }

  whole = diary.of(try flow.clogs.get(junction), flow.sweepings)
  if not whole.can_be_raked() { return none }
  whole.stripes.first_where(stripe => stripe.from == from)
}

fn raked(before: Flow, junction: Size, stripe: Stripe) -> Flow {
  require before.clogs.get(junction) is some(clog) and stripe.from <= stripe.to <= clog.layers.size
  require junction < before.drains.junctions.size
  claim never panics
  claim terminates

  var after = before
  lodging.rake(edit after, junction, stripe.from, stripe.to, city.corners)
  after
}

spec fn stripe_to_rake(flow: Flow, junction: Size, from: Size) -> (Clog, Stripe)? {
  clog = try flow.clogs.get(junction)
  stripes = diary.of(clog, flow.sweepings).stripes
  if stripes.size < 2 { return none }
  (clog, try stripes.first_where(stripe => stripe.from == from))
}

spec fn Town.is_found(self, thing: Thing) -> Bool {
  (every loss in @losses_to_come { loss.thing != thing })
    and every _, clog in @flow.clogs { clog.cause != :lost(thing) }
}

// The things that have been plucked out, and not dropped in again.
pub fn Town.finds(self) -> List<Thing> {
  claim every thing: Thing { result.has(thing) == @is_found(thing) }

  Thing.all.filter(thing => {
    not @losses_to_come.any(loss => loss.thing == thing)
      and not @flow.clogs.any((_, clog) => clog.cause == :lost(thing))
  })
}

pub fn Town.drop_in(edit self, thing: Thing, corner: Corner) -> Bool {
  require city.corners.has(corner)
  claim never panics
  claim terminates
  claim has_only_dropped(old @flow, @flow, corner)
  claim identical(@old_diaries, old @old_diaries)
  claim result == old (@is_found(thing) and @flow.is_clear(corner.junction))
  claim if not result { identical(self, old self) }
  claim if result {
    @flow.clogs.get(corner.junction)?.cause == some(:lost(thing))
  }

  @finds().has(thing) and @flow.drop_in(thing, corner)
}
