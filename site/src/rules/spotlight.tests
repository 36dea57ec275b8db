import ./survey { Survey }
import ./town

test "every stripe lights its own layers, their houses, and just the drains between them" {
  opening = town.at_opening()
  for clog in Survey(opening).diaries {
    (junction, flow) = (clog.corner.junction, opening.flow)
    sources = flow.clogs[junction].layers.map(layer => flow.sweepings[layer.sweeping].source)
    for stripe in clog.stripes {
      lit = Spotlight.stripe(clog.corner, stripe)
      var houses = Set<Size>(), count = 0
      for depth, source in sources {
        if not lit.lights_stuck(source, junction, depth) { continue }
        expect depth == stripe.from + count
        expect not lit.lights_moving(source) and not lit.lights_stuck(source, junction + 1, depth)
        houses.add(source.house)
        count += 1
      }

      expect count == stripe.size() and Set.of(lit.houses()) == houses
      between = List.filled_by(city.drains.junctions.size, reach => Size(reach)).filter(reach => {
        reach != junction
          and city.drains.passes(reach, junction)
          and houses.any(house => city.drains.passes(city.houses[house].yard, reach))
      })

      expect lit.reaches().sorted() == between
    }
  }
}
