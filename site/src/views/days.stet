// A bar for each day's sweepings, which filters by that day.
import icons { Icon }
import ../rules/calendar
import ../rules/census { Filter }
import ../rules/chores
import ../rules/sweeping { Material }
import ../sifting
import ../world

const days_shown = 14

pub view Days() {
  // The days don't turn over by themselves, since a bar would move from under the pointer.
  var first = 1
  live today = calendar.day_of(world.survey.now)
  live amounts = List.filled_by(days_shown, i => swept_on(@first + i))
  live most = max(@amounts.map(day => day.sum()).max() else 0, 1)

  task show_chosen_day {
    restart on sifting.filter.day

    if sifting.filter.day is some(day) { @first = day - (day - 1) % days_shown }
  }

  <div class="days">
    <button
      class="ghost icon small"
      aria-label="Earlier days"
      disabled={@first == 1}
      on.click={@first -= days_shown}
    >
      <Icon name={icons.chevron_left}/>
    </button>
    for i, swept in @amounts key i {
      <Day day={@first + i} swept={swept} most={@most} is_to_come={@first + i > @today}/>
    }
    <button
      class="ghost icon small"
      aria-label="Later days"
      disabled={@first + days_shown > @today}
      on.click={@first += days_shown}
    >
      <Icon name={icons.chevron_right}/>
    </button>
  </div>
}

// How much of each material the rest of the filter admits on this day.
fn swept_on(day: Int) -> List<Int> {
  filter = Filter { ..sifting.filter, day }
  entries = world.survey.entries.filter(entry => filter.admits(entry.source))
  Material.all.map(material => census.total(entries, Filter { material }).swept)
}

view Day(day: Int, swept: [Int], most: Int, is_to_come: Bool) {
  live follows_feast = chores.host_on(day - 1) is not none
  live occasion = if @follows_feast { ", the day after a feast" } else { "" }

  <button
    class="plain day"
    aria-label="Day {day}"
    data-tip="{swept.sum().with_commas()} swept on day {day}{@occasion}"
    aria-pressed={sifting.filter.day == day}
    disabled={is_to_come}
    on.click={sifting.toggle_day(day)}
  >
    <span class="bar">
      for material in Material.all {
        <i
          class="of-{material.name}"
          style.height="{F64(swept[Int(material)]) * 100.0 / F64(most)}%"
        ></i>
      }
    </span>
    <span class="date" class.feast={@follows_feast}>
      "{day}" if @follows_feast { <Icon name={icons.flame}/> }
    </span>
  </button>
}
