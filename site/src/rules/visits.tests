// Short ways to tell what a visitor does to the town.
import random
import ./census { Filter }
import ./city { corner_named }
import ./clog { Layer }
import ./diary { Stripe }
import ./town { Town, at_opening }
import ./whereabouts { Whereabouts }

pub const minute = 60_000

// Returns the name of the corner where some of the clog will lodge.
pub fn pluck(edit town: Town, name: Str) -> ignorable Text? {
  town.pluck(corner_named(name).junction)?.name
}

pub fn layers_at(town: Town, name: Str) -> List<Layer> {
  town.flow.clogs[corner_named(name).junction].layers
}

pub fn stripes_at(town: Town, name: Str) -> List<Stripe> {
  diary.of(town.flow.clogs[corner_named(name).junction], town.flow.sweepings).stripes
}

// The oldest stripe is 0, and with none given it's the top one.
pub fn rake(edit town: Town, name: Str, stripe: Size? = none) {
  stripes = stripes_at(town, name)
  expect town.rake(corner_named(name).junction, stripes[stripe else (stripes.size - 1)].from)
}

pub fn told(found: Whereabouts) -> Text {
  stuck = found.stuck.map(lodged => "{lodged.count} at {lodged.corner.name}, ").join("")
  "{found.size}: {found.moving} moving, {stuck}{found.washed_out} out"
}

// Where the specks of an old diary are now.
pub fn news_of(town: Town, id: Size, filter: Filter = Filter {}) -> Text {
  told(whereabouts.of(town.old_diaries[id].layers, town.flow, filter))
}

// Plucks each of these corners in turn, and waits a minute after each.
pub fn after_plucking(names: [Str]) -> Town {
  var town = at_opening()
  for name in names {
    pluck(edit town, name)
    town.run_for(minute)
  }

  town
}

// The die gathers fresh silt at Market Street while the diary of Carters' Lane comes down to it.
pub fn with_a_mixed_clog() -> Town {
  var town = at_opening()
  pluck(edit town, "Fish Lane")
  expect town.drop_in(:die, corner_named("Market Street"))
  pluck(edit town, "Carters' Lane")
  town.run_for(minute)
  town
}

// A corner that a visitor keeps coming back to, and where a find goes once it's plucked.
pub data Haunt { corner: Text, drop_at: Text }

// With `rakes`, this first rakes up to three stripes at one instant, and may stop there. Then it
// plucks the same clog, and may drop a find. It's all at random.
pub fn meddle(edit town: Town, edit rng: random.Rng, haunts: [Haunt], rakes: Bool) {
  haunt = haunts[rng.below(haunts.size)]
  if rakes {
    for _ in 0..rng.below(4) { rake_at_random(edit town, haunt.corner, edit rng) }
    if rng.below(2) == 0 { return }
  }

  pluck(edit town, haunt.corner)
  if rng.below(2) == 0 and town.finds().first() is some(thing) {
    _ = town.drop_in(thing, corner_named(haunt.drop_at))
  }
}

fn rake_at_random(edit town: Town, name: Str, edit rng: random.Rng) {
  if not town.flow.clogs.has(corner_named(name).junction) { return }
  count = stripes_at(town, name).size
  if count > 1 { rake(edit town, name, stripe: rng.below(count)) }
}

// These corners are on two ways that meet, so that the same specks are plucked again and again.
const busy_corners = [
  "Carters' Lane", "Salt Lane", "Market Street", "Granary Street", "Great Drain",
].map(corner => Haunt { corner, drop_at: corner })

// Meddles and waits at random, and has the town checked after each wait.
pub fn wander(seed: Int, check: fn(Town), rakes: Bool) {
  var rng = random.new(u64(seed)), town = at_opening()
  for name in ["Fish Lane", "Goat Lane"] { pluck(edit town, name) }
  for _ in 0..12 {
    for _ in 0..3 { meddle(edit town, edit rng, busy_corners, rakes) }
    town.run_for(rng.below(8000))
    check(town)
  }
}
