// What the visitor has chosen to look into.
import ./paint/course
import ./paint/target { Target }
import ./rules/city { city }
import ./rules/clog { Corner }
import ./rules/drains { outfall }
import ./rules/geometry { Area }
import ./rules/spotlight { Spotlight }
import ./rules/things { Cause, Thing }
import ./sifting
import ./viewpoint
import ./world

// `next` is the corner where some of the clog's `size` specks will lodge.
pub data Plucked { cause: Cause, size: Size, next: Corner? }

// A picked stripe is known by its first layer, which stays the same as the clog grows.
pub type Subject = city | clog(corner: Corner, picked: Size?) | plucked(Plucked) | holding(Thing)

pub table Tab | label: Str {
  blockages   | "Blockages"
  sweepers    | "Who swept"
}

pub var subject = Subject.city
pub var tab = Tab.blockages

pub live corner: Corner? = if @subject is :clog(place, _) { place } else { none }
live picked: Size? = if @subject is :clog(_, from) { from } else { none }
pub live diary = world.survey.diaries.first_where(clog => clog.corner == @corner)
pub live stripe = @diary?.stripes.first_where(band => band.from == @picked)

pub live lit: Spotlight = if (@corner, @stripe) is (some(corner), some(stripe)) {
  :stripe(corner, stripe)
} else if sifting.is_on {
  :sifted(sifting.filter, sifting.sweepers.map(sweeper => sweeper.house).sorted())
} else {
  :everything
}

pub fn show_tab(chosen: Tab) { @tab = chosen }

fn turn_to(take chosen: Subject) { (@subject, @tab) = (chosen, :blockages) }

pub fn open(chosen: Corner) {
  turn_to(:clog(chosen, none))
  viewpoint.look_at(course.surroundings(chosen))
}

pub fn close() {
  turn_to(:city)
  viewpoint.show_all()
}

// Picks a stripe and draws back to show where it came from. Picking it again lets it go.
pub fn toggle_stripe(chosen: Corner, from: Size) {
  if @corner == chosen and @picked == from { return open(chosen) }
  turn_to(:clog(chosen, from))
  var area = course.surroundings(chosen)
  for house in @lit.houses() { area = area.joined(city.houses[house].plot) }
  viewpoint.look_at(area.grown(area.width() * 0.08))
}

// Picks the next stripe up or down. With none picked, it starts from the other end.
pub fn step_through(step: Int) {
  clog = copy (@diary else return)
  start = if step < 0 { clog.stripes.size } else { -1 }
  current = clog.stripes.find_where(band => band.from == @picked) else start
  next = clog.stripes.get(current + step) else return
  toggle_stripe(clog.corner, next.from)
}

pub fn unpick() {
  if @corner is some(place) { @subject = :clog(place, none) }
}

// Plucks the open clog, and draws back to watch it go down the street.
pub fn pluck() {
  // The clog may have grown since the last survey.
  world.take_survey()
  clog = copy (@diary else return)
  if not clog.has_formed() { return }
  next = world.pluck(clog.corner)
  turn_to(:plucked(Plucked { cause: clog.cause, size: clog.size, next }))
  end = city.drains.junctions[next?.junction else outfall].at
  viewpoint.look_at(course.surroundings(clog.corner).joined(Area(end, end).grown(70.0)).grown(20.0))
}

pub fn toggle_holding(thing: Thing) {
  @subject = if @subject == :holding(thing) { :city } else { :holding(thing) }
  viewpoint.show_all()
}

pub fn drop_at(chosen: Corner) {
  if @subject is :holding(thing) and world.drop_in(thing, chosen) { open(chosen) }
}

// Acts on a click or a tap on the map.
pub fn choose(chosen: Target) {
  match chosen {
    :cause(place) if place == @corner => pluck()
    :clog(place) | :cause(place) => open(place)
    :stripe(place, band) => toggle_stripe(place, band.from)
    :house(house) => sifting.toggle_house(house)
    :ground => if @lit is :stripe(place, _) { open(place) }
  }
}
