// Where a diary's specks have gone, and which old diaries they came from. Each is marked as a
// trace, for which a narrow panel makes room.
import ../reading
import ../rules/census { Filter }
import ../rules/clog { Layer }
import ../rules/origins { Origins }
import ../rules/whereabouts
import ../world
import ./wording

pub view WhereNow(layers: [Layer], filter: Filter = Filter {}) {
  live found = whereabouts.of(layers, world.surveyed.flow, filter)

  <section class="trace where-now">
    <h3>
      "Where they are now"
      if filter != Filter {} {
        <small>"{wording.sifted(filter)}: {@found.size.with_noun("speck", "specks")}"</small>
      }
    </h3>
    <p>
      <span><b>{@found.moving.with_commas()}</b>" moving,"</span>" "
      <span><b>{@found.stuck.sum(lodged => lodged.count).with_commas()}</b>" stuck,"</span>" "
      <span><b>{@found.washed_out.with_commas()}</b>" washed out"</span>
    </p>
    <ul aria-label="Where they're stuck, upstream first">
      for lodged in @found.stuck key lodged.corner.junction {
        <li>
          <button class="link" on.click={reading.open(lodged.corner)}>
            "{lodged.count.with_commas()} at {lodged.corner.name}"
          </button>
        </li>
      }
    </ul>
  </section>
}

pub view WhereBefore(found: Origins) {
  <section class="trace where-before">
    <h3>"Where they last lay"</h3>
    <ul>
      for origin in found.old_silt key origin.diary_number {
        kept = world.old_diaries[origin.diary_number]
        <li>
          <button class="link" on.click={reading.read(:old_diary(origin.diary_number))}>
            "{origin.count.with_commas()} in the {kept.diary.corner.name} diary"
          </button>
          <small>{wording.freed(kept)}</small>
        </li>
      }
      <li>
        if found.fresh == 0 { "None came fresh" } else { "{found.fresh.with_commas()} came fresh" }
      </li>
    </ul>
  </section>
}
