// The lists of clogs and old diaries, each with a small copy of its stripes.
import ../reading
import ../rules/calendar
import ../rules/diary { Diary }
import ../rules/old_diary { OldDiary }
import ../sifting
import ../world
import ./finds { Finds }
import ./sweepers { FeastButton }
import ./wording

pub view Blockages() {
  <div class="sheet">
    <p class="lede">
      "Each blockage is a diary. It catches only a share of what comes down the drain, and nothing once it's full. "
      "Open one and read its stripes."
      if not world.old_diaries.is_empty() {
        " Or reread "
        <button class="link" on.click={Window.focus("old-diary-{world.old_diaries.size - 1}")}>
          {world.old_diaries.size.with_noun("old diary", "old diaries")}
        </button>
        "."
      }
    </p>
    if world.survey.blockages.is_empty() { <p class="hint">"Every drain is running clear."</p> }
    <ul class="blockages">
      for diary in world.survey.blockages key diary.corner.junction {
        <li><Blockage diary={diary}/></li>
      }
    </ul>
    <FeastButton/>
    <Finds/>
    <OldDiaries/>
  </div>
}

pub view Blockage(diary: Diary) {
  <button
    class="plain blockage"
    aria-label="Read {diary.corner.name}"
    aria-description={matches_in(diary)}
    on.click={reading.open(diary.corner)}
  >
    <strong>{diary.corner.name}</strong>
    <small>
      if diary.stripes.first() is some(oldest) {
        "{diary.size.with_commas()} stuck since day {calendar.day_of(oldest.arrived)}"
      } else {
        "nothing stuck yet"
      }
    </small>
    <Core diary={diary}/>
  </button>
}

// This list has no limit, so it comes last.
view OldDiaries() {
  <h2>"Old diaries"</h2>
  if world.old_diaries.is_empty() {
    <p class="hint">"Each diary that you pluck is kept here."</p>
  }
  <ul class="old-diaries">
    for number, kept in reverse world.old_diaries key number {
      <li><OldEntry number={number} kept={kept}/></li>
    }
  </ul>
}

view OldEntry(number: Size, kept: OldDiary) {
  <button
    id="old-diary-{number}"
    class="plain old-diary"
    on.click={reading.read(:old_diary(number))}
  >
    <strong>{kept.diary.corner.name}</strong>
    <small>{kept.diary.size.with_noun("speck", "specks")}</small>
    <small>{wording.what_came_out(kept)}</small>
    <small>{wording.freed(kept)}</small>
    <Core diary={kept.diary}/>
  </button>
}

view Core(diary: Diary) {
  <span class="core">
    for stripe in diary.stripes key stripe.from {
      <i
        class="of-{stripe.materials().0.name}"
        style.width="{F64(stripe.size()) * 100.0 / F64(diary.corner.room)}%"
      ></i>
    }
  </span>
  if matches_in(diary) is some(words) { <span class="matches">{words}</span> }
}

fn matches_in(diary: Diary) -> Text? {
  if sifting.is_on { wording.matches(diary, sifting.filter) } else { none }
}
