// Labels and buttons that stand on the map, and move with it.
import ../paint/course
import ../reading
import ../rules/city { city }
import ../rules/clog { Corner }
import ../rules/geometry { Point }
import ../viewpoint
import ../world
import ./doorsteps
import ./ruler { Ruler }

pub view Pins() {
  if reading.stripe is some(stripe) {
    for house in doorsteps.with_room_for_tags(stripe.houses(), viewpoint.camera) {
      <HouseTag house={house} count={stripe.count(source => source.house == house)}/>
    }
  } else {
    <ClogTags/>
  }
}

view HouseTag(house: Size, count: Int) {
  <Pin at={doorsteps.anchor(house)}>
    <div class="tag house">
      <span>{city.houses[house].name}</span><small>{count.with_commas()}</small>
    </div>
  </Pin>
}

view ClogTags() {
  for clog in world.survey.diaries key clog.corner.junction {
    is_in_view = course.area_of(clog.corner, 0, clog.size).overlaps(viewpoint.camera.seen())
    if viewpoint.shows_stripes and is_in_view { <Ruler clog={clog}/> }
    if clog.has_formed() and clog.corner != reading.corner {
      <Pin at={over(clog.corner, clog.size)}>
        <button class="plain tag" on.click={reading.open(clog.corner)}>{clog.corner.name}</button>
      </Pin>
    }
  }
}

fn over(corner: Corner, size: Size) -> Point { course.area_of(corner, 0, size).spot(0.5, 0.0) }

// One that's off the map isn't drawn, so that the Tab key doesn't stop there.
view Pin(at: Point, children: view()) {
  live spot = viewpoint.camera.to_screen(at)

  if viewpoint.camera.seen().has(at) {
    <div class="pin" style.left="{@spot.x}px" style.top="{@spot.y}px">children()</div>
  }
}
