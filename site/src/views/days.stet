// A bar for each day's sweepings, which filters by that day.
import icons { Icon }
import page
import ../rules/calendar
import ../rules/census { Filter }
import ../rules/chores
import ../rules/sweeping { Material }
import ../sifting
import ../world

const days_shown = 14

pub view Days() {
  var first = 1
  var is_paged_back = false
  var has_pointer = false
  live today = calendar.day_of(world.survey.now)
  live is_held = @is_paged_back or @has_pointer or sifting.filter.day is not none
  live amounts = List.filled_by(days_shown, i => swept_on(@first + i))
  live most = max(@amounts.map(day => day.sum()).max() else 0, 1)

  task show_chosen_day {
    restart on sifting.filter.day

    if sifting.filter.day is some(day) and not (@first <= day < @first + days_shown) {
      (@first, @is_paged_back) = (first_for(day), false)
    }
  }

  // The days don't turn over while the visitor is using them.
  task follow_today {
    run while @first != first_for(@today) and not @is_held

    // The focus is looked for, since an arrow that's disabled may lose it with no event. The first
    // wait lets a tap land, which comes just after its finger has left.
    loop {
      await sleep(200ms)
      if not page.exists(".days button:enabled:focus") { break }
    }

    @first = first_for(@today)
  }

  fn turn_by(days: Int) {
    @first = (@first + days).clamp(1, first_for(@today))
    @is_paged_back = @first < first_for(@today) and (days < 0 or @is_paged_back)
  }

  <div class="days" on.pointerenter={@has_pointer = true} on.pointerleave={@has_pointer = false}>
    <button
      class="ghost icon small"
      aria-label="Earlier days"
      disabled={@first == 1}
      on.click={turn_by(-days_shown)}
    >
      <Icon name={icons.chevron_left}/>
    </button>
    for i, swept in @amounts key i {
      <Day day={@first + i} swept={swept} most={@most} is_to_come={@first + i > @today}/>
    }
    <button
      class="ghost icon small"
      aria-label="Later days"
      disabled={@first + days_shown > @today}
      on.click={turn_by(days_shown)}
    >
      <Icon name={icons.chevron_right}/>
    </button>
  </div>
}

// The first of the days that are shown, if this is to be the last.
fn first_for(last: Int) -> Int { max(last - days_shown + 1, 1) }

// How much of each material the rest of the filter admits on this day.
fn swept_on(day: Int) -> List<Int> {
  filter = Filter { ..sifting.filter, day }
  entries = world.survey.entries.filter(entry => filter.admits(entry.source))
  Material.all.map(material => census.total(entries, Filter { material }).swept)
}

view Day(day: Int, swept: [Int], most: Int, is_to_come: Bool) {
  live follows_feast = chores.host_on(day - 1) is not none
  live occasion = if @follows_feast { ", the day after a feast" } else { "" }

  <button
    class="plain day"
    aria-label="Day {day}"
    data-tip="{swept.sum().with_commas()} swept on day {day}{@occasion}"
    aria-pressed={sifting.filter.day == day}
    disabled={is_to_come}
    on.click={sifting.toggle_day(day)}
  >
    <span class="bar">
      for material in Material.all {
        <i
          class="of-{material.name}"
          style.height="{F64(swept[Int(material)]) * 100.0 / F64(most)}%"
        ></i>
      }
    </span>
    <span class="date" class.feast={@follows_feast}>
      "{day}" if @follows_feast { <Icon name={icons.flame}/> }
    </span>
  </button>
}
