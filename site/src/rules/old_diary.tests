import ./census
import ./city { city, corner_named }
import ./lodging
import ./survey { Survey }
import ./town { at_opening }
import ./visits { minute, pluck }

test "an old diary reads as its clog did, even once its specks have been plucked again" {
  var town = at_opening()
  before = Survey(town)
  for name in ["Carters' Lane", "Market Street", "Great Drain"] {
    pluck(edit town, name)
    town.run_for(minute)
    kept = town.old_diaries[0]
    expect (kept.diary.size, kept.diary.stripes.size, kept.freed_at) == (7048, 24, before.now)
    expect before.blockages.has(kept.diary)
  }

  expect town.old_diaries.map(kept => kept.diary.size) == [7048, 2350, 784]
}

test "a bare thing leaves no diary, and two plucks of one thing at one corner leave two" {
  var town = at_opening()
  for _ in 0..2 {
    pluck(edit town, "Carters' Lane")
    expect town.old_diaries.size == 1 and town.drop_in(:wheel, corner_named("Carters' Lane"))
  }

  town.run_for(24_000)
  for _ in 0..2 { pluck(edit town, "Carters' Lane") }
  expect town.old_diaries.map(kept => kept.diary.size) == [7048, 1806]
  specks = town.old_diaries.flat_map(kept => kept.layers.map(one => (one.sweeping, one.number)))
  expect Set.of(specks).size == 7048 + 1806
}

test "the city's counts are the same as if no diary had been kept" {
  var town = at_opening(), unkept = copy town.flow
  pluck(edit town, "Granary Street")
  _ = lodging.pluck(edit unkept, corner_named("Granary Street").junction, city.corners)
  expect census.of(town.flow) == census.of(unkept) and town.flow.clogs == unkept.clogs
}
