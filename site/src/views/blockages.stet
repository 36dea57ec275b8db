// The list of clogs, each with a small copy of its stripes.
import ../reading
import ../rules/calendar
import ../rules/diary { Diary }
import ../world
import ./finds { Finds }
import ./sweepers { FeastButton }

pub view Blockages() {
  live clogs = world.survey.diaries.filter(clog => clog.has_formed())

  <div class="sheet">
    <p class="lede">
      "Each blockage is a diary of everything swept in upstream. Open one, read its stripes, and see what's at the bottom."
    </p>
    if @clogs.is_empty() { <p class="hint">"Every drain is running clear."</p> }
    <ul class="blockages">
      for clog in @clogs key clog.corner.junction { <li><Blockage clog={clog}/></li> }
    </ul>
    <FeastButton/>
    <Finds/>
  </div>
}

pub view Blockage(clog: Diary) {
  <button
    class="plain blockage"
    aria-label="Read {clog.corner.name}"
    on.click={reading.open(clog.corner)}
  >
    <strong>{clog.corner.name}</strong>
    <small>
      if clog.stripes.first() is some(oldest) {
        "{clog.size.with_commas()} stuck since day {calendar.day_of(oldest.arrived)}"
      } else {
        "nothing stuck yet"
      }
    </small>
    <span class="core">
      for stripe in clog.stripes key stripe.from {
        <i
          class="of-{stripe.materials().0.name}"
          style.width="{F64(stripe.size()) * 100.0 / F64(clog.corner.room)}%"
        ></i>
      }
    </span>
  </button>
}
