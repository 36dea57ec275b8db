// What the visitor has chosen to look into.
import ./paint/course
import ./rules/clog { Corner }
import ./viewpoint
import ./world

// The corner whose clog is open.
pub var corner: Corner? = none

pub live diary = world.survey.diaries.first_where(clog => clog.corner == @corner)

pub fn open(chosen: Corner) {
  @corner = chosen
  viewpoint.look_at(course.surroundings(chosen))
}

pub fn close() {
  @corner = none
  viewpoint.zoom_by(0.0)
}
