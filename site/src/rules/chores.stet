// Who sweeps what into the drains, and when.
import ./calendar { Time, hour }
import ./chance { roll }
import ./city { city }
import ./speck { Speck, usual_pace }
import ./sweeping { Material, Source }

pub type Chore { pub readonly time: Time, pub readonly source: Source, pub readonly size: Size }
  // It's put down to the house whose yard it's swept from, and to the day on which it's done.
  claim is_at_home(@source) and @source.day == calendar.day_of(@time)

pub spec fn is_at_home(source: Source) -> Bool {
  source.house < city.houses.size and city.houses[source.house].yard == source.yard
}

pub const fastest_pace = usual_pace + 160

const first_feast = 9
const days_between_feasts = 14

// The house that gives a feast on the evening of this day, if any does.
pub fn host_on(day: Int) -> Size? {
  if day % days_between_feasts != first_feast { return none }

  // The first host lives in Carters' Lane, and this stride gets round to every other house.
  (36 + day / days_between_feasts * 27) % city.houses.size
}

// The host cooks, and so do friends from all over the city.
pub fn cooks_on(day: Int, house: Size) -> Bool {
  host_on(day) is some(host) and (house - host) % 9 == 0
}

pub fn last_feast_before(day: Int) -> Int {
  day - 1 - (day - 1 - first_feast).floor_mod(days_between_feasts)
}

expect [10, 23, 24].map(last_feast_before) == [9, 9, 23]

// A house sweeps every other day, and on the morning after a feast that it has cooked for.
pub fn on_day(day: Int) -> List<Chore> {
  var chores = List<Chore>()
  for house in 0..city.houses.size {
    if cooks_on(day - 1, house) {
      chores.append(after_feast(house, day, is_host: host_on(day - 1) == house))
    } else if (house + day) % 2 == 0 {
      chores.push(everyday(house, day))
    }
  }

  chores.sort_by(chore => chore.time)
  chores
}

expect on_day(calendar.day_of(calendar.end_of_time)).size > 0

// It's mostly the waste of the household's trade, but everyone winnows a little grain.
fn everyday(house: Size, day: Int) -> Chore {
  material = if roll(12, house, day, 3) == 0 {
    Material.chaff
  } else {
    city.houses[house].trade.waste
  }

  Chore {
    time: calendar.start_of(day) + 1 + roll(22 * hour, house, day, 4),
    source: Source { house, yard: city.houses[house].yard, material, day },
    size: 415 + roll(340, house, day, 5),
  }
}

// Everyone who cooked rakes out the hearth at dawn, and then sweeps up the broken clay cups.
fn after_feast(house: Size, day: Int, is_host: Bool = false) -> List<Chore> {
  ash = Source { house, yard: city.houses[house].yard, material: :ash, day, is_after_feast: true }
  dawn = calendar.start_of(day) + 1 + roll(2 * hour, house, day, 6)
  size = if is_host { 1400 } else { 780 + roll(240, house, day, 7) }
  [
    Chore { time: dawn, source: ash, size },
    Chore { time: dawn + 5 * hour, source: Source { ..ash, material: :clay }, size: size / 2 },
  ]
}

// The specks start out scattered over the yard. Most keep together, and a few trail well behind.
pub fn Chore.specks(self) -> List<Speck> {
  claim result.size == @size
  claim every number, speck in result {
    speck.number == number
      and speck.started == @time
      and speck.pace <= fastest_pace
      and lowest_start(@source.yard) <= speck.start_height
      and speck.start_height <= city.drains.junctions[@source.yard].height
  }

  yard = city.drains.junctions[@source.yard]
  fall = yard.height - city.drains.junctions[yard.next].height
  List.filled_by(@size, number => Speck {
    number,
    started: @time,
    start_height: yard.height - fall * roll(800, @time, number, 8) / 1000,
    pace: fastest_pace - roll(28, @time, number, 9) * roll(28, @time, number, 10),
  })
}

// No speck starts more than four fifths of the way down its yard.
pub fn lowest_start(yard: Size) -> Int {
  require yard < city.drains.junctions.size
  claim never panics

  top = city.drains.junctions[yard]
  (top.height + 4 * city.drains.junctions[top.next].height) / 5
}
