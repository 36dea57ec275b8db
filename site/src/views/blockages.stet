// The lists of clogs and old diaries, each with a small copy of its stripes.
import ../reading
import ../rules/calendar
import ../rules/diary { Diary }
import ../rules/old_diary { OldDiary }
import ../sifting
import ../world
import ./finds { Finds }
import ./sweepers { FeastButton }
import ./wording

pub view Blockages() {
  <div class="sheet">
    <p class="lede">
      "Each blockage is a diary. It catches only a share of what comes down the drain, and nothing once it's full. "
      "Open one and read its stripes."
      if not world.old_diaries.is_empty() {
        " Or reread "
        <button class="link" on.click={Window.focus("old-diary-{world.old_diaries.size - 1}")}>
          {world.old_diaries.size.with_noun("old diary", "old diaries")}
        </button>
        "."
      }
    </p>
    if world.survey.blockages.is_empty() { <p class="hint">"Every drain is running clear."</p> }
    <ul class="blockages">
      for clog in world.survey.blockages key clog.corner.junction {
        <li><Blockage clog={clog}/></li>
      }
    </ul>
    <FeastButton/>
    <Finds/>
    <OldDiaries/>
  </div>
}

pub view Blockage(clog: Diary) {
  <button
    class="plain blockage"
    aria-label="Read {clog.corner.name}"
    aria-description={matches_in(clog)}
    on.click={reading.open(clog.corner)}
  >
    <strong>{clog.corner.name}</strong>
    <small>
      if clog.stripes.first() is some(oldest) {
        "{clog.size.with_commas()} stuck since day {calendar.day_of(oldest.arrived)}"
      } else {
        "nothing stuck yet"
      }
    </small>
    <Core clog={clog}/>
  </button>
}

// This list has no limit, so it comes last.
view OldDiaries() {
  <h2>"Old diaries"</h2>
  if world.old_diaries.is_empty() {
    <p class="hint">"Each diary that you pluck is kept here."</p>
  }
  <ul class="old-diaries">
    for id, kept in reverse world.old_diaries key id { <li><OldEntry id={id} kept={kept}/></li> }
  </ul>
}

view OldEntry(id: Size, kept: OldDiary) {
  <button id="old-diary-{id}" class="plain old-diary" on.click={reading.read(:kept(id))}>
    <strong>{kept.diary.corner.name}</strong>
    <small>{kept.diary.size.with_noun("speck", "specks")}</small>
    <small>{wording.what_came_out(kept)}</small>
    <small>{wording.freed(kept)}</small>
    <Core clog={kept.diary}/>
  </button>
}

view Core(clog: Diary) {
  <span class="core">
    for stripe in clog.stripes key stripe.from {
      <i
        class="of-{stripe.materials().0.name}"
        style.width="{F64(stripe.size()) * 100.0 / F64(clog.corner.room)}%"
      ></i>
    }
  </span>
  if matches_in(clog) is some(words) { <span class="matches">{words}</span> }
}

fn matches_in(clog: Diary) -> Text? {
  if sifting.is_on { wording.matches(clog, sifting.filter) } else { none }
}
