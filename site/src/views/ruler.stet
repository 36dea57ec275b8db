// Marks along the side of a clog that show on which day each part of it arrived.
import ../paint/course
import ../rules/diary { Diary }
import ../viewpoint

pub view Ruler(diary: Diary) {
  for span in diary.days key span.day {
    box = viewpoint.camera.area_on_screen(course.area_of(diary.corner, span.from, span.to))
    wall = 4.0 * viewpoint.camera.scale
    if course.runs_east(diary.corner) {
      <div
        class="mark"
        aria-hidden="true"
        style.left="{box.left}px"
        style.top="{box.bottom + wall}px"
        style.width="{box.width()}px"
      >
        if box.width() > 46.0 { "Day {span.day}" } else if box.width() > 18.0 { "{span.day}" }
      </div>
    } else {
      <div
        class="mark"
        aria-hidden="true"
        style.left="{box.right + wall}px"
        style.top="{box.top}px"
        style.height="{box.height()}px"
      >
        if box.height() > 14.0 { "Day {span.day}" }
      </div>
    }
  }
}
