import ./flow { Flow }
import ./survey { Survey }
import ./town
import ./visits { after_plucking, pluck, with_a_mixed_clog }

test "every stripe lights its own layers, their houses, and just the drains between them" {
  opening = town.at_opening()
  for clog in Survey(opening).blockages {
    (junction, flow) = (clog.corner.junction, opening.flow)
    sources = flow.clogs[junction].layers.map(layer => flow.sweepings[layer.sweeping].source)
    for stripe in clog.stripes {
      lit = Spotlight.stripe(clog.corner, stripe)
      var houses = Set<Size>(), count = 0
      for depth, source in sources {
        if not lit.lights_stuck(source, junction, depth) { continue }
        expect depth == stripe.from + count
        expect not lit.lights_moving(source) and not lit.lights_stuck(source, junction + 1, depth)
        houses.add(source.house)
        count += 1
      }

      expect count == stripe.size() and Set.of(lit.houses()) == houses
      between = List.filled_by(city.drains.junctions.size, reach => Size(reach)).filter(reach => {
        reach != junction
          and city.drains.passes(reach, junction)
          and houses.any(house => city.drains.passes(city.houses[house].yard, reach))
      })

      expect lit.reaches().sorted() == between
    }
  }
}

// How many moving specks are lit, and how many stuck ones.
fn count_lit(lit: Spotlight, flow: Flow) -> (Int, Int) {
  followed = lit.followed() else panic("it's no old diary's")
  var moving = 0, stuck = 0
  for id, sweeping in flow.sweepings {
    expect not lit.lights_moving(sweeping.source)
    moving += sweeping.moving.count(speck => followed.has(id, speck.number))
  }

  for junction, clog in flow.clogs {
    for depth, layer in clog.layers {
      expect not lit.lights_stuck(flow.sweepings[layer.sweeping].source, junction, depth)
      if followed.has(layer.sweeping, layer.number) { stuck += 1 }
    }
  }

  (moving, stuck)
}

test "an old diary lights its own specks and no others, whether they're moving or stuck" {
  var visited = town.at_opening()
  pluck(edit visited, "Granary Street")
  visited.run_for(8000)
  granary = on_old(visited.old_diaries[0], none, visited.flow.sweepings, Filter {})
  expect count_lit(granary, visited.flow) == (7100, 0) and granary.reaches() == []

  mixed = with_a_mixed_clog()
  carters = on_old(mixed.old_diaries[1], none, mixed.flow.sweepings, Filter {})
  expect count_lit(carters, mixed.flow) == (0, 3900)
}

test "a filter narrows what an old diary lights, but its stripe is lit whole, with its routes" {
  visited = after_plucking(["Carters' Lane"])
  (kept, flow, filter) = (visited.old_diaries[0], visited.flow, Filter { house: 36, day: 10 })
  expect count_lit(on_old(kept, none, flow.sweepings, filter), flow) == (0, 300)

  ash = kept.diary.stripes.first_where(stripe => stripe.size() == 624) else panic("no such stripe")
  lit = on_old(kept, ash, flow.sweepings, filter)
  expect count_lit(lit, flow) == (0, 208) and lit.houses().size == 4
  expect lit.reaches() == Spotlight.stripe(kept.diary.corner, ash).reaches()
}
