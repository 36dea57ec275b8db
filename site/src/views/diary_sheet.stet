// One clog, read layer by layer. The newest stripe is at the top, and the cause is at the bottom.
import icons { Icon }
import ../reading
import ../rules/calendar
import ../rules/diary { Diary, Stripe }
import ./picture { Picture }
import ./wording

pub view DiarySheet(clog: Diary) {
  <header>
    <button
      class="ghost icon"
      aria-label="All blockages"
      data-tip="All blockages"
      autofocus
      on.click={reading.close()}
    >
      <Icon name={icons.arrow_left}/>
    </button>
    <div><h2>{clog.corner.name}</h2><p class="hint summary">{wording.summary(clog)}</p></div>
  </header>
  <ol class="stripes" aria-label="Stripes, oldest first">
    for stripe in clog.stripes key stripe.from { <StripeRow stripe={stripe}/> }
  </ol>
  <footer>
    <Picture cause={clog.cause}/>
    <div>
      <p class="hint">"At the bottom of it all"</p>
      <h3>{wording.name_of(clog.cause)}</h3>
      <p>{wording.story_of(clog.cause)}</p>
    </div>
  </footer>
}

view StripeRow(stripe: Stripe) {
  live materials = stripe.materials()

  <li>
    <span class="band of-{@materials.0.name}">
      if @materials.1 is some(second) { <i class="of-{second.name}"></i> }
    </span>
    <div class="entry">
      <span>
        <strong>{wording.title(stripe)}</strong>
        if stripe.is_after_feast() { <em>"after a feast"</em> }
      </span>
      <span class="size">{stripe.size().with_commas()}</span>
      <small class="who">{wording.sweepers(stripe)}</small>
      <small class="when">{calendar.describe(stripe.arrived)}</small>
    </div>
  </li>
}
