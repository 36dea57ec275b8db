// A clog or an old diary, read layer by layer. The newest stripe is at the top, and the cause is at
// the bottom.
import icons { Icon }
import ../reading { DiaryId }
import ../rules/calendar
import ../rules/census { Filter }
import ../rules/city { city }
import ../rules/clog { Layer }
import ../rules/diary { Diary, Stripe }
import ../rules/old_diary { OldDiary }
import ../rules/origins
import ../rules/things { Cause }
import ../sifting
import ../world
import ./picture { Picture }
import ./raking { Rake, Raked }
import ./tracing { WhereBefore, WhereNow }
import ./wording

pub view ClogSheet(diary: Diary, layers: [Layer], can_pluck: Bool) {
  // The number of the old diary that was last raked out, since this clog was opened.
  var last_raked: Size? = none
  live past = origins.of(layers, world.old_diaries)
  live has_old_silt = not @past.old_silt.is_empty()

  // The button goes with its stripe, so the focus moves to the news.
  fn rake() {
    @last_raked = reading.rake() else return
    Window.focus("raked")
  }

  <header><Heading diary={diary}/></header>
  if @last_raked is some(number) { <Raked number={number}/> }
  <div class="traces">
    if @has_old_silt { <WhereBefore found={@past}/> }
  </div>
  <Stripes id={:clog(diary.corner)} stripes={diary.stripes}>
    view details(stripe) {
      <Rake diary={diary} on.rake={rake()}/>
      <Shares stripe={stripe}/>
      <div class="traces">
        if @has_old_silt {
          <WhereBefore found={origins.of(layers[stripe.from..stripe.to], world.old_diaries)}/>
        }
      </div>
    }
  </Stripes>
  <footer>
    <Bottom
      cause={diary.cause}
      hint="At the bottom of it all"
      name={wording.name_of(diary.cause)}
      story={wording.story_of(diary.cause, layers)}
    />
    <button class="primary" disabled={not can_pluck} on.click={reading.pluck()}>
      <Icon name={icons.hand_grab}/>"Pluck it out"
    </button>
  </footer>
}

pub view OldDiarySheet(number: Size, kept: OldDiary) {
  live past = origins.of(kept.layers, world.old_diaries)
  live has_old_silt = not @past.old_silt.is_empty()

  <header><Heading diary={kept.diary}/><strong class="stamp">"Old diary"</strong></header>
  <div class="traces">
    <WhereNow layers={kept.layers} filter={sifting.filter}/>
    if @has_old_silt { <WhereBefore found={@past}/> }
  </div>
  <Stripes id={:old_diary(number)} stripes={kept.diary.stripes}>
    view details(stripe) {
      layers = kept.layers[stripe.from..stripe.to]
      <Shares stripe={stripe}/>
      <div class="traces">
        <WhereNow layers={layers}/>
        if @has_old_silt {
          <WhereBefore found={origins.of(layers, world.old_diaries)}/>
        }
      </div>
    }
  </Stripes>
  <footer>
    <Bottom
      cause={kept.diary.cause}
      hint={wording.freed(kept)}
      name={wording.what_came_out(kept)}
      story={wording.old_story(kept)}
    />
  </footer>
}

view Heading(diary: Diary) {
  <button
    class="ghost icon"
    aria-label="All blockages"
    data-tip="All blockages"
    autofocus
    on.click={reading.close()}
  >
    <Icon name={icons.arrow_left}/>
  </button>
  <div>
    <h2>{diary.corner.name}</h2>
    <p class="hint summary">{wording.summary(diary)}</p>
  </div>
}

view Bottom(cause: Cause, hint: Str, name: Str, story: Str) {
  <Picture cause={cause}/>
  <div>
    <p class="hint">{hint}</p>
    <h3>{name}</h3>
    <p>{story}</p>
  </div>
}

// `details` is shown under the picked stripe.
view Stripes(id: DiaryId, stripes: [Stripe], details: view(Stripe)) {
  <ol class="stripes" aria-label="Stripes, oldest first">
    for stripe in stripes key stripe.from {
      <StripeRow stripe={stripe} on.pick={reading.toggle_stripe(id, stripe.from)}>
        details(stripe)
      </StripeRow>
    }
  </ol>
}

// The children are shown while it's picked.
view StripeRow(stripe: Stripe, children: view(), on.pick) {
  live materials = stripe.materials()
  live is_sifted_out = admits_none(sifting.filter, stripe)
  live is_picked = reading.picked == stripe.from

  // A stripe that's picked on the map may be out of sight in the list.
  task come_into_view {
    run while @is_picked

    await next_draw()
    Window.scroll_into_view("stripe-{stripe.from}")
  }

  <li
    id="stripe-{stripe.from}"
    class.picked={@is_picked}
    class.dimmed={@is_sifted_out and not @is_picked}
  >
    <span class="band of-{@materials.0.name}">
      if @materials.1 is some(second) { <i class="of-{second.name}"></i> }
    </span>
    <button class="plain entry" aria-expanded={@is_picked} on.click={on.pick()}>
      <span>
        <strong>{wording.title(stripe)}</strong>
        if stripe.is_after_feast() { <em>"after a feast"</em> }
      </span>
      <span class="size">{stripe.size().with_commas()}</span>
      <small class="who">{wording.sweepers(stripe)}</small>
      <small class="when">{calendar.describe(stripe.arrived)}</small>
    </button>
    if @is_picked { children() }
  </li>
}

fn admits_none(filter: Filter, stripe: Stripe) -> Bool {
  stripe.count(source => filter.admits(source)) == 0
}

view Shares(stripe: Stripe) {
  <ul class="shares" aria-label="Where it came from">
    for i, share in stripe.shares key i {
      source = share.source
      <li>
        <span
          class="dot of-{source.material.name}"
          role="img"
          aria-label={source.material.label}
        ></span>
        <span class="source">"{city.houses[source.house].name}, swept on day {source.day}"</span>
        <span class="count">{share.count.with_commas()}</span>
      </li>
    }
  </ul>
}
