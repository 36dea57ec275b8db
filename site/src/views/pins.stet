// Labels and buttons that stand on the map, and move with it.
import icons { Icon }
import ../paint/course
import ../paint/target { Target }
import ../reading
import ../rules/calendar
import ../rules/census { Filter }
import ../rules/city { city }
import ../rules/clog { Corner }
import ../rules/diary { Stripe }
import ../rules/geometry { Area, Point }
import ../rules/old_diary { OldDiary }
import ../rules/whereabouts
import ../sifting
import ../viewpoint
import ../world
import ./doorsteps
import ./ruler { Ruler }
import ./wording

const most_sweeper_tags = 10

// Where a pin stands, from the spot that it points at.
type Side = above | below | left | right

pub view Pins(pointed: Target) {
  if reading.lit.picked() is some((corner, stripe)) {
    for house in doorsteps.with_room_for_tags(stripe.houses(), viewpoint.camera) {
      <HouseTag house={house} note={stripe.count(source => source.house == house).with_commas()}/>
    }
    if reading.followed is some(kept) {
      <LodgedTags kept={kept} stripe={stripe}/>
    } else {
      <StripeTag
        corner={corner}
        stripe={stripe}
        words={stripe.size().with_noun("speck", "specks")}
      />
    }
  } else if reading.subject is :holding(_) {
    <ClearCorners/>
  } else if sifting.is_on and reading.tab == :sweepers {
    <SweeperTags/>
  } else {
    <ClogTags/>
  }

  match pointed {
    :house(house) => {
      <Outline area={city.houses[house].plot}/>
      <HouseTag house={house} note={city.houses[house].trade.label}/>
    }
    :stripe(corner, stripe) if stripe != reading.picked_stripe => {
      <StripeTag
        corner={corner}
        stripe={stripe}
        words="{wording.title(stripe)} · {calendar.describe(stripe.arrived)}"
      />
    }
    else => {}
  }
}

view SweeperTags() {
  live leaders = sifting.sweepers[..min(sifting.sweepers.size, most_sweeper_tags)]
  live tagged =
    doorsteps.with_room_for_tags(@leaders.map(sweeper => sweeper.house), viewpoint.camera)

  for sweeper in @leaders key sweeper.house {
    if @tagged.has(sweeper.house) {
      <HouseTag house={sweeper.house} note={sweeper.tally.swept.with_commas()}/>
    }
  }
}

view HouseTag(house: Size, note: Str) {
  <Pin at={doorsteps.anchor(house)}>
    <div class="tag house"><span>{city.houses[house].name}</span><small>{note}</small></div>
  </Pin>
}

view StripeTag(corner: Corner, stripe: Stripe, words: Str) {
  live area = course.area_of(corner, stripe.from, stripe.to)

  <Outline area={@area}/>
  <ClogPin corner={corner} part={@area}><div class="tag stripe">{words}</div></ClogPin>
}

// The corners where an old stripe's specks are stuck. Like the stripe, they aren't filtered.
view LodgedTags(kept: OldDiary, stripe: Stripe) {
  live found = whereabouts.of(kept.layers[stripe.from..stripe.to], world.surveyed.flow, Filter {})

  for lodged in @found.stuck key lodged.corner.junction {
    size = world.surveyed.flow.clogs[lodged.corner.junction].layers.size
    (at, side) =
      clear_side(lodged.corner, course.area_of(lodged.corner, 0, size), kept.diary.corner)
    <Pin at={at} side={side}>
      <button class="plain tag lodged" on.click={reading.open(lodged.corner)}>
        <span>{lodged.corner.name}</span><small>{lodged.count.with_commas()}</small>
      </button>
    </Pin>
  }
}

// The houses' tags are west of a street, and a street's tag is on the old corner's bank of the
// Great Drain. So each corner is tagged from the other side.
fn clear_side(corner: Corner, area: Area, old_corner: Corner) -> (Point, Side) {
  if not course.runs_east(corner) { return (area.spot(1.0, 0.5), :right) }
  if course.snag_at(old_corner).top < area.top { return (area.spot(0.5, 1.0), :below) }
  (area.spot(0.5, 0.0), :above)
}

view ClogTags() {
  for diary in world.survey.blockages key diary.corner.junction {
    area = course.area_of(diary.corner, 0, diary.size)
    if viewpoint.shows_stripes and area.overlaps(viewpoint.camera.seen()) { <Ruler diary={diary}/> }
    if diary.corner != reading.pluckable {
      <ClogPin corner={diary.corner} part={area}>
        <button class="plain tag" on.click={reading.open(diary.corner)}>{diary.corner.name}</button>
      </ClogPin>
    }
  }

  if reading.pluckable is some(corner) and viewpoint.shows_stripes {
    <ClogPin corner={corner} part={course.snag_at(corner)}>
      <button class="plain tag urgent" on.click={reading.pluck()}>"Pluck"</button>
    </ClogPin>
  }
}

view ClearCorners() {
  for corner in city.corners key corner.junction {
    if world.survey.blockage_at(corner) is none {
      <Pin at={course.snag_at(corner).middle()}>
        <button
          class="plain tag drop"
          aria-label="Drop it in {corner.name}"
          data-tip={corner.name}
          on.click={reading.drop_at(corner)}
        >
          <Icon name={icons.arrow_down}/>
        </button>
      </Pin>
    }
  }
}

view Outline(area: Area) {
  live box = viewpoint.camera.area_on_screen(area)

  <div
    class="outline"
    style.left="{@box.left}px"
    style.top="{@box.top}px"
    style.width="{@box.width()}px"
    style.height="{@box.height()}px"
  ></div>
}

// In a street, a pin that stood above part of a clog would hide some of the stripes.
view ClogPin(corner: Corner, part: Area, children: view()) {
  if course.runs_east(corner) {
    <Pin at={part.spot(0.5, 0.0)}>children()</Pin>
  } else {
    <Pin at={part.spot(0.0, 0.5)} side={:left}>children()</Pin>
  }
}

// One that's off the map isn't drawn, so that the Tab key doesn't stop there.
view Pin(at: Point, side: Side = :above, children: view()) {
  live spot = viewpoint.camera.to_screen(at)

  if viewpoint.camera.seen().has(at) {
    <div class="pin {side.name}" style.left="{@spot.x}px" style.top="{@spot.y}px">children()</div>
  }
}
