// A clog or an old diary, read layer by layer. The newest stripe is at the top, and the cause is at
// the bottom.
import icons { Icon }
import ../reading { DiaryId }
import ../rules/calendar
import ../rules/census { Filter }
import ../rules/city { city }
import ../rules/diary { Diary, Stripe }
import ../rules/origins
import ../sifting
import ../world
import ./picture { Picture }
import ./raking { Rake, Raked }
import ./tracing { WhereBefore, WhereNow }
import ./wording

pub view DiarySheet(id: DiaryId, clog: Diary) {
  // The old diary of the stripe that was last raked out, since this clog was opened.
  var raked: Size? = none
  live past = origins.of(reading.layers, world.old_diaries)
  live has_old_silt = not @past.old_silt.is_empty()

  // The button goes with its stripe, so the focus moves to the news.
  fn rake() {
    @raked = reading.rake() else return
    Window.focus("raked")
  }

  <header>
    <button
      class="ghost icon"
      aria-label="All blockages"
      data-tip="All blockages"
      autofocus
      on.click={reading.close()}
    >
      <Icon name={icons.arrow_left}/>
    </button>
    <div>
      <h2>{clog.corner.name}</h2>
      <p class="hint summary">{wording.summary(clog)}</p>
    </div>
    if id is :kept(_) { <strong class="stamp">"Old diary"</strong> }
  </header>
  if @raked is some(kept) { <Raked id={kept}/> }
  <div class="traces">
    if id is :kept(_) {
      <WhereNow layers={reading.layers} filter={sifting.filter}/>
    }
    if @has_old_silt { <WhereBefore found={@past}/> }
  </div>
  <ol class="stripes" aria-label="Stripes, oldest first">
    for stripe in clog.stripes key stripe.from {
      <StripeRow
        stripe={stripe}
        looks_back={@has_old_silt}
        on.pick={reading.toggle_stripe(id, stripe.from)}
      >
        if id is :clog(_) { <Rake clog={clog} on.rake={rake()}/> }
      </StripeRow>
    }
  </ol>
  <footer>
    <Picture cause={clog.cause}/>
    <div>
      <p class="hint">{reading.followed.map(wording.freed) else "At the bottom of it all"}</p>
      if reading.followed is some(kept) and kept.is_raked() {
        <h3>{wording.what_came_out(kept)}</h3>
        <p>"The rake took just this stripe, and left the rest."</p>
      } else {
        <h3>{wording.name_of(clog.cause)}</h3>
        <p>{wording.story_of(clog.cause, reading.layers)}</p>
      }
    </div>
    if id is :clog(_) {
      <button class="primary" disabled={reading.blockage is none} on.click={reading.pluck()}>
        <Icon name={icons.hand_grab}/>"Pluck it out"
      </button>
    }
  </footer>
}

// The children are shown while it's picked.
view StripeRow(stripe: Stripe, looks_back: Bool, children: view(), on.pick) {
  live materials = stripe.materials()
  live is_sifted_out = admits_none(sifting.filter, stripe)
  live is_picked = reading.stripe?.from == stripe.from

  // A stripe that's picked on the map may be out of sight in the list.
  task come_into_view {
    run while @is_picked

    await next_draw()
    Window.scroll_into_view("stripe-{stripe.from}")
  }

  <li
    id="stripe-{stripe.from}"
    class.picked={@is_picked}
    class.dimmed={@is_sifted_out and not @is_picked}
  >
    <span class="band of-{@materials.0.name}">
      if @materials.1 is some(second) { <i class="of-{second.name}"></i> }
    </span>
    <button class="plain entry" aria-expanded={@is_picked} on.click={on.pick()}>
      <span>
        <strong>{wording.title(stripe)}</strong>
        if stripe.is_after_feast() { <em>"after a feast"</em> }
      </span>
      <span class="size">{stripe.size().with_commas()}</span>
      <small class="who">{wording.sweepers(stripe)}</small>
      <small class="when">{calendar.describe(stripe.arrived)}</small>
    </button>
    if @is_picked {
      children()
      <Shares stripe={stripe}/>
      layers = reading.layers[stripe.from..stripe.to]
      <div class="traces">
        if reading.followed is not none { <WhereNow layers={layers}/> }
        if looks_back {
          <WhereBefore found={origins.of(layers, world.old_diaries)}/>
        }
      </div>
    }
  </li>
}

fn admits_none(filter: Filter, stripe: Stripe) -> Bool {
  stripe.count(source => filter.admits(source)) == 0
}

view Shares(stripe: Stripe) {
  <ul class="shares" aria-label="Where it came from">
    for i, share in stripe.shares key i {
      source = share.source
      <li>
        <span
          class="dot of-{source.material.name}"
          role="img"
          aria-label={source.material.label}
        ></span>
        <span class="source">"{city.houses[source.house].name}, swept on day {source.day}"</span>
        <span class="count">{share.count.with_commas()}</span>
      </li>
    }
  </ul>
}
