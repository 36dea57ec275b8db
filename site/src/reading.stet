// What the visitor has chosen to look into.
import ./paint/course
import ./paint/target { Target }
import ./rules/city { city }
import ./rules/clog { Corner }
import ./rules/spotlight { Spotlight }
import ./viewpoint
import ./world

// The corner whose clog is open.
pub var corner: Corner? = none

// The first layer of the stripe that's picked in it.
var picked: Size? = none

pub live diary = world.survey.diaries.first_where(clog => clog.corner == @corner)
pub live stripe = @diary?.stripes.first_where(band => band.from == @picked)

pub live lit: Spotlight = if (@corner, @stripe) is (some(corner), some(stripe)) {
  :stripe(corner, stripe)
} else {
  :everything
}

pub fn open(chosen: Corner) {
  (@corner, @picked) = (chosen, none)
  viewpoint.look_at(course.surroundings(chosen))
}

pub fn close() {
  (@corner, @picked) = (none, none)
  viewpoint.zoom_by(0.0)
}

// Picks a stripe and draws back to show where it came from. Picking it again lets it go.
pub fn toggle_stripe(chosen: Corner, from: Size) {
  if @corner == chosen and @picked == from { return open(chosen) }
  (@corner, @picked) = (chosen, from)
  var area = course.surroundings(chosen)
  for house in @lit.houses() { area = area.joined(city.houses[house].plot) }
  viewpoint.look_at(area.grown(area.width() * 0.06))
}

// Acts on a click or a tap on the map.
pub fn choose(chosen: Target) {
  match chosen {
    :clog(place) | :cause(place) => open(place)
    :stripe(place, band) => toggle_stripe(place, band.from)
    :house(_) | :ground => if @lit is :stripe(place, _) { open(place) }
  }
}
