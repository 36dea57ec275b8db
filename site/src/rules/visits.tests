// Short ways to tell what a visitor does to the town.
import random
import ./city { corner_named }
import ./diary { Stripe }
import ./town { Town, at_opening }

pub const minute = 60_000

pub fn pluck(edit town: Town, name: Str) { _ = town.pluck(corner_named(name).junction) }

pub fn stripes_at(town: Town, name: Str) -> List<Stripe> {
  diary.of(town.flow.clogs[corner_named(name).junction], town.flow.sweepings).stripes
}

// The oldest stripe is 0, and with none given it's the top one.
pub fn rake(edit town: Town, name: Str, stripe: Size? = none) {
  stripes = stripes_at(town, name)
  expect town.rake(corner_named(name).junction, stripes[stripe else (stripes.size - 1)].from)
}

// Plucks each of these corners in turn, and waits a minute after each.
pub fn after_plucking(names: [Str]) -> Town {
  var town = at_opening()
  for name in names {
    pluck(edit town, name)
    town.run_for(minute)
  }

  town
}

// The die gathers fresh silt at Market Street while the diary of Carters' Lane comes down to it.
pub fn with_a_mixed_clog() -> Town {
  var town = at_opening()
  pluck(edit town, "Fish Lane")
  expect town.drop_in(:die, corner_named("Market Street"))
  pluck(edit town, "Carters' Lane")
  town.run_for(minute)
  town
}

// These corners are on two ways that meet, so that the same specks are plucked again and again.
const busy_corners: List<Text> = [
  "Carters' Lane", "Salt Lane", "Market Street", "Granary Street", "Great Drain",
]

// Plucks, drops and waits at random, and has the town checked after each wait. With `rakes`, some
// stripes are raked as well, often from one clog at one instant and just before it's plucked.
pub fn wander(seed: Int, check: fn(Town), rakes: Bool = false) {
  var rng = random.new(u64(seed)), town = at_opening()
  for name in ["Fish Lane", "Goat Lane"] { pluck(edit town, name) }
  for _ in 0..12 {
    for _ in 0..3 {
      name = busy_corners[rng.below(busy_corners.size)]
      if rakes {
        for _ in 0..rng.below(4) { rake_at_random(edit town, name, edit rng) }
        if rng.below(2) == 0 { continue }
      }

      pluck(edit town, name)
      if rng.below(2) == 0 and town.finds().first() is some(thing) {
        _ = town.drop_in(thing, corner_named(name))
      }
    }

    town.run_for(rng.below(8000))
    check(town)
  }
}

pub fn rake_at_random(edit town: Town, name: Str, edit rng: random.Rng) {
  if not town.flow.clogs.has(corner_named(name).junction) { return }
  count = stripes_at(town, name).size
  if count > 1 { rake(edit town, name, stripe: rng.below(count)) }
}
