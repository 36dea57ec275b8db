// What the visitor has chosen to look into.
import ./paint/course
import ./paint/target { Target }
import ./rules/city { city }
import ./rules/clog { Corner, Layer }
import ./rules/diary { Diary, Stripe }
import ./rules/drains { outfall }
import ./rules/geometry { Area }
import ./rules/old_diary { OldDiary }
import ./rules/spotlight { Spotlight }
import ./rules/things { Thing }
import ./sifting
import ./viewpoint
import ./world { Plucked }

// The diary of the clog that's at a corner, or the old diary with this number.
pub type DiaryId = clog(Corner) | old_diary(Size)

// A picked stripe is known by its first layer, which stays the same as the clog grows.
pub type Subject = city | diary(id: DiaryId, picked: Size?) | plucked(Plucked) | holding(Thing)

// All that there is to show of the diary that's open.
pub type Sheet = clog(diary: Diary, layers: List<Layer>) | old_diary(number: Size, kept: OldDiary)

pub table Tab | label: Str {
  blockages   | "Blockages"
  sweepers    | "Who swept"
}

pub var subject = Subject.city
pub var tab = Tab.blockages

live opened: DiaryId? = if @subject is :diary(id, _) { id } else { none }
pub live picked: Size? = if @subject is :diary(_, from) { from } else { none }
pub live sheet: Sheet? = if @opened is some(id) { sheet_for(id) } else { none }

live stripes: List<Stripe> = match @sheet {
  some(:clog(diary, _)) => diary.stripes
  some(:old_diary(_, kept)) => kept.diary.stripes
  none => []
}

pub live picked_stripe = @stripes.first_where(stripe => stripe.from == @picked)

// The corner of the open clog, unless that's a clod that has yet to form. Plucks and rakes act on
// this.
pub live pluckable: Corner? = if @opened is some(:clog(corner)) {
  world.survey.blockage_at(corner)?.corner
} else {
  none
}

// The old diary whose specks are being followed, because it's open or the news is of its pluck.
pub live followed: OldDiary? = match @subject {
  :diary(:old_diary(number), _) | :plucked(Plucked { diary_number: some(number), .. }) =>
    world.old_diaries[number]
  else => none
}

pub live lit: Spotlight = if @followed is some(kept) {
  spotlight.on_old(kept, @picked_stripe, world.surveyed.flow.sweepings, sifting.filter)
} else if (@pluckable, @picked_stripe) is (some(corner), some(stripe)) {
  :stripe(corner, stripe)
} else if sifting.is_on {
  :sifted(sifting.filter, sifting.sweepers.map(sweeper => sweeper.house).sorted())
} else {
  :everything
}

fn sheet_for(id: DiaryId) -> Sheet? {
  match id {
    :clog(corner) => {
      clog = try world.surveyed.flow.clogs.get(corner.junction)
      :clog(try world.survey.diary_at(corner), clog.layers)
    }
    :old_diary(number) => :old_diary(number, world.old_diaries[number])
  }
}

pub fn show_tab(chosen: Tab) { @tab = chosen }

fn turn_to(take chosen: Subject) { (@subject, @tab) = (chosen, :blockages) }

pub fn open(chosen: Corner) { read(:clog(chosen)) }

// With a stripe picked, the view draws back to show where it came from.
pub fn read(id: DiaryId, from: Size? = none) {
  turn_to(:diary(id, from))
  var area = match id {
    :clog(place) => course.surroundings(place)
    :old_diary(number) => course.way_to_river(world.old_diaries[number].diary.corner)
  }

  if from is none { return viewpoint.look_at(area) }
  for house in @lit.houses() { area = area.joined(city.houses[house].plot) }
  viewpoint.look_at(area.grown(area.width() * 0.08))
}

pub fn close() {
  turn_to(:city)
  viewpoint.show_all()
}

// Picking a stripe again lets it go.
pub fn toggle_stripe(id: DiaryId, from: Size) {
  read(id, from: if @subject == :diary(id, from) { none } else { from })
}

// Picks the next stripe up or down. With none picked, it starts from the other end.
pub fn step_through(step: Int) {
  start = if step < 0 { @stripes.size } else { -1 }
  current = @stripes.find_where(stripe => stripe.from == @picked) else start
  next = copy (@stripes.get(current + step) else return)
  read(copy (@opened else return), from: next.from)
}

pub fn unpick() {
  if @opened is some(id) { @subject = :diary(id, none) }
}

// Plucks the open clog, and draws back to watch it go down the street.
pub fn pluck() {
  corner = copy (@pluckable else return)
  plucked = world.pluck(corner)
  turn_to(:plucked(plucked))
  if plucked.diary_number is not none { return viewpoint.look_at(course.way_to_river(corner)) }
  end = city.drains.junctions[plucked.next?.junction else outfall].at
  viewpoint.look_at(course.surroundings(corner).joined(Area(end, end).grown(70.0)).grown(20.0))
}

// Rakes out the open clog's picked stripe, and returns the number of its old diary.
pub fn rake() -> Size? {
  corner = copy (try @pluckable)
  number = try world.rake(corner, try @picked)
  open(corner)
  number
}

pub fn toggle_holding(thing: Thing) {
  @subject = if @subject == :holding(thing) { :city } else { :holding(thing) }
  viewpoint.show_all()
}

pub fn drop_at(chosen: Corner) {
  if @subject is :holding(thing) and world.drop_in(thing, chosen) { open(chosen) }
}

// Acts on a click or a tap on the map.
pub fn choose(chosen: Target) {
  match chosen {
    :cause(place) if place == @pluckable => pluck()
    :clog(place) | :cause(place) => open(place)
    :stripe(place, band) => toggle_stripe(:clog(place), band.from)
    :house(house) => sifting.toggle_house(house)
    :ground => if @subject is :diary(id, some(_)) { read(id) }
  }
}
