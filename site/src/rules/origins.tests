import ./town { Town, at_opening }
import ./visits { after_plucking, layers_at, minute, pluck, rake, wander, with_a_mixed_clog }

fn told(layers: [Layer], town: Town) -> Text {
  found = of(layers, town.old_diaries)
  old_silt = found.old_silt.map(
    origin => "{origin.count} {town.old_diaries[origin.diary_number].diary.corner.name}, "
  )
  "{old_silt.join("")}{found.fresh} fresh"
}

test "a speck is put down to the last diary that it lay in before this one" {
  var town = after_plucking(["Carters' Lane", "Market Street"])
  expect told(layers_at(town, "Great Drain"), town) == "784 Market Street, 0 fresh"
  pluck(edit town, "Great Drain")
  expect town.old_diaries.map(kept => told(kept.layers, town))
    == ["7048 fresh", "2350 Carters' Lane, 0 fresh", "784 Market Street, 0 fresh"]
}

test "the diary with most comes first, and of two with as many, the latest" {
  var town = at_opening()
  for name in ["Carters' Lane", "Granary Street"] { pluck(edit town, name) }
  town.run_for(minute)
  pluck(edit town, "Market Street")
  town.run_for(minute)
  clod = layers_at(town, "Great Drain")
  expect clod.size == 3151
  expect told(clod, town) == "2367 Granary Street, 784 Market Street, 0 fresh"
  expect told(clod[2362..2372], town) == "5 Market Street, 5 Granary Street, 0 fresh"
  expect told([], town) == "0 fresh"
}

test "specks that were only swept together with old silt are fresh" {
  town = with_a_mixed_clog()
  clog = layers_at(town, "Market Street")
  expect clog.size == 10_214 and told(clog, town) == "3900 Carters' Lane, 6314 fresh"
}

test "a raked diary and a plucked one from the same corner are told apart" {
  var town = at_opening()
  rake(edit town, "Fish Lane")
  town.run_for(minute)
  pluck(edit town, "Fish Lane")
  town.run_for(minute)
  expect of(layers_at(town, "Ferry Street"), town.old_diaries) == Origins {
    old_silt: [Origin { diary_number: 1, count: 2736 }, Origin { diary_number: 0, count: 80 }],
    fresh: 0,
  }
}

test "two like stripes that are raked from one place at one instant both lodge, under their own names" {
  var town = at_opening()
  for _ in 0..2 { rake(edit town, "Fish Lane", stripe: 0) }
  expect town.old_diaries.map(kept => kept.diary.size) == [336, 336]
  town.run_for(minute)
  expect of(layers_at(town, "Ferry Street"), town.old_diaries).old_silt
    == [Origin { diary_number: 1, count: 112 }, Origin { diary_number: 0, count: 112 }]
}

// A plain model, which looks for the speck itself among the layers of each earlier diary.
fn expect_true_origins(town: Town) {
  var latest = Map<(Size, Size), Size>()
  piles = town.old_diaries.map(kept => kept.layers) + town.flow.clogs.map((_, clog) => clog.layers)
  for id, layers in piles {
    for layer in layers {
      speck = (layer.sweeping, layer.number)
      expect last_diary_of(layer.speck, town.old_diaries) == latest.get(speck)
      if id < town.old_diaries.size { latest[speck] = id }
    }
  }
}

test "whatever is plucked, raked and dropped, each speck is traced to the last diary that held it" {
  set_time_limit(240s)
  wander(each(0..8), expect_true_origins, rakes: each(false, true))
}
