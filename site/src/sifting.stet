// The filter that the visitor has set.
import ./reading
import ./rules/census { Filter }
import ./rules/city { city }
import ./rules/sweeping { Material }
import ./world

pub var filter = Filter {}

pub live is_on = @filter != Filter {}

// The houses that swept any of what the filter admits, from most to least.
pub live sweepers = census.by_house(world.survey.entries, @filter, city.houses.size)

pub fn set(chosen: Filter) {
  @filter = chosen

  // A picked stripe would hide what the filter shows.
  reading.unpick()
  if @is_on and reading.subject is :city { reading.show_tab(:sweepers) }
}

pub fn clear() { set(Filter {}) }

pub fn toggle_material(material: Material) {
  set(Filter { ..@filter, material: if @filter.material == material { none } else { material } })
}

pub fn toggle_house(house: Size) {
  set(Filter { ..@filter, house: if @filter.house == house { none } else { house } })
}

pub fn toggle_day(day: Int) {
  set(Filter { ..@filter, day: if @filter.day == day { none } else { day } })
}
