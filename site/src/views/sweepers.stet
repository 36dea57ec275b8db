// The households that swept whatever the filter admits, and what has become of it.
import fields
import extra/data_table
import ../reading
import ../rules/calendar
import ../rules/census { Filter, Sweeper }
import ../rules/chores
import ../rules/city { city }
import ../sifting
import ../viewpoint
import ../world
import ./wording

data Row {
  house: Size,
  name: Text,
  note: Text,
  swept: Int,
  moving: Int,
  stuck: Int,
  washed_out: Int,
}

Row is fields.Fields

fn row_for(sweeper: Sweeper) -> Row {
  (house, tally) = (sweeper.house, sweeper.tally)
  Row {
    house,
    name: city.houses[house].name,
    note: if cooked_for_feast(house) { "Feast cooks" } else { city.houses[house].trade.label },
    swept: tally.swept,
    moving: tally.moving,
    stuck: tally.stuck,
    washed_out: tally.washed_out,
  }
}

// Whether the house was sweeping up after a feast on the filter's day.
fn cooked_for_feast(house: Size) -> Bool {
  sifting.filter.day is some(day) and chores.cooks_on(day - 1, house)
}

table figure(row: Row, field: Str) -> Int {
  _ | "moving"     => row.moving
  _ | "stuck"      => row.stuck
  _ | "washed_out" => row.washed_out
  _ | _            => row.swept
}

pub view Sweepers() {
  live columns = [
    data_table.column("name", "House", width: 126),
    data_table.column("swept", "Swept", width: 66, numeric: true),
    data_table.column("moving", "Moving", width: 70, numeric: true),
    data_table.column("stuck", "Stuck", width: 62, numeric: true),
    data_table.column("washed_out", "Out", width: 60, numeric: true),
  ]
  live table = data_table.table(
    sifting.sweepers.map(row_for),
    row => row.name,
    @columns,
    default_sort: "-swept",
    is_paged: false,
  )

  <div class="sheet"><Feast/></div>
  <data_table.Table
    class="sweepers"
    table={@table}
    label="Who swept"
    empty="Nobody swept any of that."
    cards={false}
  >
    view cell(row, field) {
      if field == "name" {
        <button
          class="plain sweeper"
          aria-pressed={sifting.filter.house == row.house}
          on.click={sifting.toggle_house(row.house)}
        >
          <strong>{row.name}</strong><small>{row.note}</small>
        </button>
      } else {
        {figure(row, field).with_commas()}
      }
    }
  </data_table.Table>
}

// Tells of the feast before the filter's day, or else offers to look into the latest one.
view Feast() {
  live eve = (sifting.filter.day else 1) - 1

  if chores.host_on(@eve) is some(host) {
    <p class="lede">
      "{city.houses[host].name}, in {city.houses[host].lane}, gave a feast on day {@eve}. "
      "Whoever cooked for it raked out the hearth at dawn, and then swept up the broken cups."
    </p>
  } else {
    <FeastButton/>
  }
}

pub view FeastButton() {
  live day = chores.last_feast_before(calendar.day_of(world.survey.now) - 1)

  fn look_into_it() {
    sifting.set(Filter { material: :ash, day: @day + 1 })
    reading.show_tab(:sweepers)
    viewpoint.show_all()
  }

  <button on.click={look_into_it()}>"Who swept up after the feast on day {@day}?"</button>
}
