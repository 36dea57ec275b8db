// Short ways to tell what a visitor does to the town.
import ./city { city, corner_named }
import ./town { Town, at_opening }

pub const minute = 60_000

pub fn pluck(edit town: Town, name: Str) { _ = town.pluck(corner_named(name).junction) }

// Plucks each of these corners in turn, and waits a minute after each.
pub fn after_plucking(names: [Str]) -> Town {
  var town = at_opening()
  for name in names {
    pluck(edit town, name)
    town.run_for(minute)
  }

  town
}
