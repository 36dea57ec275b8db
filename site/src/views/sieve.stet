// The controls that filter the specks by material, house and day.
import icons { Icon }
import widgets/combobox
import ../reading
import ../rules/census { Filter }
import ../rules/city { city }
import ../rules/sweeping { Material }
import ../sifting
import ../world
import ./days { Days }
import ./wording

pub view Sieve() {
  <section class="sieve" aria-label="Filters">
    <div class="materials" role="group" aria-label="Material">
      <h2>"Filter by material"</h2>
      for material in Material.all {
        <button
          class="small of-{material.name}"
          aria-pressed={sifting.filter.material == material}
          on.click={sifting.toggle_material(material)}
        >
          <span class="dot"></span>{material.label}
        </button>
      }
    </div>
    <div class="house"><h2>"by house"</h2><HouseField/></div>
    <div class="when"><h2>"or by the day it was swept"</h2><Days/></div>
  </section>
}

view HouseField() {
  // Whatever is typed and not picked is dropped when the field is left.
  var typed: Text? = none
  live chosen = sifting.filter.house.map(house => city.houses[house].name) else ""

  fn choose(house: Size?) {
    @typed = none
    sifting.set(Filter { ..sifting.filter, house })
  }

  <combobox.Combobox
    aria-label="Filter by house"
    placeholder="Any house"
    mode={:auto_highlight}
    no_options="No house, trade or lane is called that."
    text={@typed else @chosen}
    options={houses_matching(@typed else "")}
    on.input={if value.is_empty() { choose(none) } else { @typed = value }}
    on.pick={choose(value)}
    on.blur={@typed = none}
  >
    view row(house) {
      <span class="option">{city.houses[house].name}<small>{wording.address(house)}</small></span>
    }
  </combobox.Combobox>
  <p class="hint">"Or pick one on the map."</p>
}

fn houses_matching(typed: Str) -> List<Size> {
  wanted = typed.trim().lower_ascii()
  List
    .filled_by(city.houses.size, house => Size(house))
    .filter(
      house => "{city.houses[house].name} {wording.address(house)}".lower_ascii().contains(wanted)
    )
    .sorted_by(
      house => (
        not city.houses[house].name.lower_ascii().starts_with(wanted),
        city.houses[house].name[..],
      )
    )
}

// Says over the map what the filter lets through, and what has become of it.
pub view Sifted() {
  live tally = census.total(world.survey.entries, sifting.filter)

  <div class="sifted">
    <p>
      <strong>
        {wording.sifted(sifting.filter)}
        if reading.followed is not none { <em>" in the whole city"</em> }
      </strong>
      <span>{wording.fates(@tally)}</span>
    </p>
    <button
      class="ghost icon"
      aria-label="Clear the filter"
      data-tip="Clear the filter"
      on.click={sifting.clear()}
    >
      <Icon name={icons.x}/>
    </button>
  </div>
}
