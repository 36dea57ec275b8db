import ./town { Town, at_opening }
import ./visits { after_plucking, minute, news_of, pluck, rake, told, wander, with_a_mixed_clog }
import ./city

test "a diary is all moving at first, and then a third of it and of its stripe has lodged" {
  var town = at_opening()
  pluck(edit town, "Carters' Lane")
  expect news_of(town, 0) == "7048: 7048 moving, 0 out"
  town.run_for(minute)
  expect news_of(town, 0) == "7048: 0 moving, 2350 at Market Street, 4698 out"

  kept = town.old_diaries[0]
  ash = kept.diary.stripes.first_where(stripe => stripe.size() == 624) else panic("no such stripe")
  expect told(of(kept.layers[ash.from..ash.to], town.flow, Filter {}))
    == "624: 0 moving, 208 at Market Street, 416 out"
}

test "a speck that's plucked again belongs to every diary that it lay in" {
  var town = after_plucking(["Carters' Lane", "Market Street"])
  expect news_of(town, 0) == "7048: 0 moving, 784 at Great Drain, 6264 out"
  expect news_of(town, 1) == "2350: 0 moving, 784 at Great Drain, 1566 out"
  pluck(edit town, "Great Drain")
  town.run_for(minute)
  for id, size in [7048, 2350, 784] { expect news_of(town, id) == "{size}: 0 moving, {size} out" }
}

test "a diary is followed through the Great Drain's traffic" {
  var town = at_opening()
  pluck(edit town, "Granary Street")
  town.run_for(8000)
  expect news_of(town, 0) == "7100: 7100 moving, 0 out"
  town.run_for(minute - 8000)
  expect news_of(town, 0) == "7100: 0 moving, 2367 at Great Drain, 4733 out"
}

test "specks that were only swept together with a diary's own aren't counted" {
  town = with_a_mixed_clog()
  sweepings = Set.of(town.old_diaries[1].layers.map(layer => layer.sweeping))
  market = town.flow.clogs[city.corner_named("Market Street").junction]
  expect market.layers.count(layer => sweepings.has(layer.sweeping)) == 3900 + 286
  expect news_of(town, 1) == "7048: 0 moving, 3900 at Market Street, 3148 out"
}

test "a filter narrows the figures" {
  town = after_plucking(["Carters' Lane"])
  expect news_of(town, 0, filter: Filter { house: 36 })
    == "1324: 0 moving, 450 at Market Street, 874 out"
  expect news_of(town, 0, filter: Filter { house: 36, day: 10 })
    == "880: 0 moving, 300 at Market Street, 580 out"
  expect news_of(town, 0, filter: Filter { house: 0 }) == "0: 0 moving, 0 out"
}

// A plain model, which walks the drains from the top down and asks each speck if it's one of them.
fn searched_for(layers: [Layer], flow: Flow) -> Whereabouts {
  var missing = Set.of(layers.map(layer => (layer.sweeping, layer.number)))
  for id, sweeping in flow.sweepings {
    for speck in sweeping.moving { _ = missing.swap_remove((id, speck.number)) }
  }

  moving = layers.size - missing.size
  var stuck = List<Lodged>()
  for clog in flow.clogs.values().sorted_by(clog => -clog.corner.foot) {
    before = missing.size
    for layer in clog.layers { _ = missing.swap_remove((layer.sweeping, layer.number)) }
    if missing.size < before {
      stuck.push(Lodged { corner: clog.corner, count: before - missing.size })
    }
  }

  Whereabouts { size: layers.size, moving, stuck, washed_out: missing.size }
}

fn expect_true_whereabouts(town: Town) {
  for kept in town.old_diaries {
    expect of(kept.layers, town.flow, Filter {}) == searched_for(kept.layers, town.flow)
  }
}

test "whatever is plucked, raked and dropped, each diary's specks are where a search finds them" {
  set_time_limit(120s)
  wander(each(0..4), expect_true_whereabouts, rakes: each(false, true))
}

test "a diary that's stuck at two corners has the one upstream first" {
  var town = at_opening()
  pluck(edit town, "Carters' Lane")
  town.run_for(3000)
  pluck(edit town, "Market Street")
  expect town.drop_in(:wheel, city.corner_named("Market Street"))
  town.run_for(minute)
  found = of(town.old_diaries[0].layers, town.flow, Filter {})
  expect found.stuck.map(lodged => lodged.corner.name) == ["Market Street", "Great Drain"]
}

test "a raked stripe is all moving at first, and then a third of it has lodged" {
  var town = at_opening()
  rake(edit town, "Fish Lane")
  expect news_of(town, 0) == "240: 240 moving, 0 out"
  town.run_for(minute)
  expect news_of(town, 0) == "240: 0 moving, 80 at Ferry Street, 160 out"
}

test "a stripe that's raked from a clod still belongs to the diary that made the clod" {
  var town = after_plucking(["Carters' Lane"])
  rake(edit town, "Market Street")
  town.run_for(minute)
  expect news_of(town, 0) == "7048: 0 moving, 2208 at Market Street, 48 at Great Drain, 4792 out"
  expect news_of(town, 1) == "142: 0 moving, 48 at Great Drain, 94 out"
}
