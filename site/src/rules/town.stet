// The life of the city: days pass, houses sweep, and things are lost and found.
import ./calendar { Time, end_of_time, hour }
import ./chores { Chore, fastest_pace, is_at_home, lowest_start }
import ./city { city, corner_named }
import ./clog { Corner }
import ./flow { Flow }
import ./silting
import ./things { Thing }
import ./households

// Visitors come when the drains have filled, and the first clogs have a week or so to tell.
const opening_time = calendar.start_of(13) + 4 * hour

// No speck can get from its yard to a clog this quickly, so none is swept in too late to be caught.
// `sweep` has the claim.
const longest_step = 4 * hour

// For each house, the top of the highest clog that its water could ever meet.
const highest_clogs: List<Int> = city.houses.map(house => {
  passed = city.corners.filter(corner => city.drains.passes(house.yard, corner.junction))
  passed.map(corner => corner.height_of(corner.room)).max() else 0
})

data Loss { thing: Thing, day: Int, corner: Corner }

const losses: List<Loss> = [
  Loss { thing: :seal, day: 1, corner: corner_named("Scribes' Lane") },
  Loss { thing: :wheel, day: 7, corner: corner_named("Carters' Lane") },
  Loss { thing: :bangle, day: 3, corner: corner_named("Goat Lane") },
  Loss { thing: :die, day: 5, corner: corner_named("Fish Lane") },
  Loss { thing: :weight, day: 9, corner: corner_named("Granary Street") },
  Loss { thing: :whistle, day: 10, corner: corner_named("Smoke Lane") },
  Loss { thing: :bead, day: 16, corner: corner_named("Dancers' Lane") },
  Loss { thing: :comb, day: 22, corner: corner_named("Sparrow Lane") },
]

pub type Town { pub readonly flow: Flow, losses_to_come: List<Loss> = losses }

pub fn Town.new() -> Town { Town { flow: Flow(city.drains) } }

pub fn at_opening() -> Town {
  var town = Town()
  town.run_for(opening_time)
  town
}

pub fn Town.run_for(edit self, span: Time) {
  end = min(@flow.now + span, end_of_time)
  while @flow.now < end { @step(min(@flow.now + longest_step, end)) }
}

fn Town.step(edit self, until: Time) {
  proved require @flow.now <= until <= @flow.now + longest_step

  since = @flow.now
  @lose_things()
  silting.advance(edit @flow, until)
  for day in calendar.day_of(since)..=calendar.day_of(until) {
    for chore in chores.on_day(day) {
      if since < chore.time <= until { sweep(edit @flow, chore) }
    }
  }
}

fn sweep(edit flow: Flow, chore: Chore) {
  proved require chore.time <= flow.now <= chore.time + longest_step

  // The new specks haven't come to any clog yet.
  claim flow.sweepings.last() is some(swept) and every speck in swept.moving {
    speck.height_at(flow.now) > highest_clogs[chore.source.house]
  }

  proof yards_are_distant(chore.source.house)
  flow.sweep_in(chore.source, chore.specks())
}

proof fn yards_are_distant(house: Size) {
  require house < city.houses.size
  claim lowest_start(city.houses[house].yard) - fastest_pace * longest_step > highest_clogs[house]
}

// If a thing's corner is taken on its day, it's lost once the corner is clear.
fn Town.lose_things(edit self) {
  today = calendar.day_of(@flow.now)
  for loss in take replace(edit @losses_to_come, []) {
    is_lost = loss.day <= today and @flow.block(loss.corner, :lost(loss.thing))
    if not is_lost { @losses_to_come.push(loss) }
  }
}

// Returns the corner where some of the clog will lodge.
pub fn Town.pluck(edit self, junction: Size) -> Corner? {
  silting.unravel(edit @flow, junction, city.corners)
}

// The things that have been plucked out, and not dropped in again.
pub fn Town.finds(self) -> List<Thing> {
  Thing.all.filter(thing => {
    not @losses_to_come.any(loss => loss.thing == thing)
      and not @flow.clogs.any((_, clog) => clog.cause == :lost(thing))
  })
}

pub fn Town.drop_in(edit self, thing: Thing, corner: Corner) -> Bool {
  @finds().has(thing) and @flow.block(corner, :lost(thing))
}
