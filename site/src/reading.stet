// What the visitor has chosen to look into.
import ./paint/course
import ./paint/target { Target }
import ./rules/city { city }
import ./rules/clog { Corner, Layer }
import ./rules/diary { Diary }
import ./rules/drains { outfall }
import ./rules/geometry { Area }
import ./rules/old_diary { OldDiary }
import ./rules/spotlight { Spotlight }
import ./rules/things { Cause, Thing }
import ./sifting
import ./viewpoint
import ./world

// `kept` is the clog's old diary, if it held anything, and `next` is where some of that will lodge.
pub data Plucked { cause: Cause, kept: Size?, next: Corner? }

// The diary of the clog that's at a corner, or one of the old diaries.
pub type DiaryId = clog(Corner) | kept(Size)

// A picked stripe is known by its first layer, which stays the same as the clog grows.
pub type Subject = city | diary(id: DiaryId, picked: Size?) | plucked(Plucked) | holding(Thing)

pub table Tab | label: Str {
  blockages   | "Blockages"
  sweepers    | "Who swept"
}

pub var subject = Subject.city
pub var tab = Tab.blockages

pub live opened: DiaryId? = if @subject is :diary(id, _) { id } else { none }
live picked: Size? = if @subject is :diary(_, from) { from } else { none }

// These two are only for a clog that's still in its drain.
pub live corner: Corner? = if @opened is some(:clog(place)) { place } else { none }

pub live blockage: Diary? = if @corner is some(place) {
  world.survey.blockage_at(place)
} else {
  none
}

pub live diary: Diary? = if @opened is some(:kept(id)) {
  world.old_diaries[id].diary
} else if @corner is some(place) {
  world.survey.diary_at(place)
} else {
  none
}

pub live stripe = @diary?.stripes.first_where(band => band.from == @picked)

pub live layers: List<Layer> = match @opened {
  some(:clog(place)) => world.surveyed.flow.clogs.get(place.junction)?.layers else []
  some(:kept(id)) => world.old_diaries[id].layers
  none => []
}

// The old diary that's open, or that the news is of.
pub live followed: OldDiary? = match @subject {
  :diary(:kept(id), _) | :plucked(Plucked { kept: some(id), .. }) => world.old_diaries[id]
  else => none
}

pub live lit: Spotlight = if @followed is some(kept) {
  spotlight.on_old(kept, @stripe, world.surveyed.flow.sweepings, sifting.filter)
} else if (@corner, @stripe) is (some(corner), some(stripe)) {
  :stripe(corner, stripe)
} else if sifting.is_on {
  :sifted(sifting.filter, sifting.sweepers.map(sweeper => sweeper.house).sorted())
} else {
  :everything
}

pub fn show_tab(chosen: Tab) { @tab = chosen }

fn turn_to(take chosen: Subject) { (@subject, @tab) = (chosen, :blockages) }

pub fn open(chosen: Corner) { read(:clog(chosen)) }

// With a stripe picked, the view draws back to show where it came from.
pub fn read(id: DiaryId, from: Size? = none) {
  turn_to(:diary(id, from))
  var area = match id {
    :clog(place) => course.surroundings(place)
    :kept(kept) => course.way_to_river(world.old_diaries[kept].diary.corner)
  }

  if from is none { return viewpoint.look_at(area) }
  for house in @lit.houses() { area = area.joined(city.houses[house].plot) }
  viewpoint.look_at(area.grown(area.width() * 0.08))
}

pub fn close() {
  turn_to(:city)
  viewpoint.show_all()
}

// Picking a stripe again lets it go.
pub fn toggle_stripe(id: DiaryId, from: Size) {
  read(id, from: if @subject == :diary(id, from) { none } else { from })
}

// Picks the next stripe up or down. With none picked, it starts from the other end.
pub fn step_through(step: Int) {
  clog = copy (@diary else return)
  start = if step < 0 { clog.stripes.size } else { -1 }
  current = clog.stripes.find_where(band => band.from == @picked) else start
  next = clog.stripes.get(current + step) else return
  read(copy (@opened else return), from: next.from)
}

pub fn unpick() {
  if @opened is some(id) { @subject = :diary(id, none) }
}

// Plucks the open clog, and draws back to watch it go down the street.
pub fn pluck() {
  // The clog may have grown since the last survey.
  world.take_survey()
  clog = copy (@blockage else return)
  next = world.pluck(clog.corner)
  kept: Size? = if clog.size > 0 { world.old_diaries.size - 1 } else { none }
  turn_to(:plucked(Plucked { cause: clog.cause, kept, next }))
  if kept is not none { return viewpoint.look_at(course.way_to_river(clog.corner)) }
  end = city.drains.junctions[next?.junction else outfall].at
  viewpoint.look_at(course.surroundings(clog.corner).joined(Area(end, end).grown(70.0)).grown(20.0))
}

// Rakes out the open clog's picked stripe, and returns its old diary.
pub fn rake() -> Size? {
  place = copy (try @corner)
  kept = try world.rake(place, try @picked)
  open(place)
  kept
}

pub fn toggle_holding(thing: Thing) {
  @subject = if @subject == :holding(thing) { :city } else { :holding(thing) }
  viewpoint.show_all()
}

pub fn drop_at(chosen: Corner) {
  if @subject is :holding(thing) and world.drop_in(thing, chosen) { open(chosen) }
}

// Acts on a click or a tap on the map.
pub fn choose(chosen: Target) {
  match chosen {
    :cause(place) if place == @corner => pluck()
    :clog(place) | :cause(place) => open(place)
    :stripe(place, band) => toggle_stripe(:clog(place), band.from)
    :house(house) => sifting.toggle_house(house)
    :ground => if @subject is :diary(id, some(_)) { read(id) }
  }
}
