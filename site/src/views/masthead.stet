import icons { Icon }
import ../rules/calendar
import ../rules/census { Filter }
import ../world { Speed }
import ./about { About }

pub view Masthead() {
  <header class="masthead">
    <hgroup>
      <h1>"What Blocked the Drain"</h1>
      <p>"An imagined Mohenjo-daro. The streets and households are invented."</p>
    </hgroup>
    <Ledger/>
    <TimeControls/>
  </header>
}

view Ledger() {
  live tally = census.total(world.survey.entries, Filter {})

  <dl class="ledger" aria-label="Every speck in the city">
    <div><dt>"moving"</dt><dd>{@tally.moving.with_commas()}</dd></div>
    <div><dt>"stuck"</dt><dd>{@tally.stuck.with_commas()}</dd></div>
    <div><dt>"washed out"</dt><dd>{@tally.washed_out.with_commas()}</dd></div>
    <div><dt>"ever swept in"</dt><dd>{@tally.swept.with_commas()}</dd></div>
  </dl>
}

view TimeControls() {
  <div class="clock">
    <p>{calendar.describe(world.survey.now)}</p>
    <div class="segmented" role="group" aria-label="Time">
      for speed in Speed.all {
        <button
          class="icon"
          aria-label={speed.label}
          data-tip={speed.label}
          aria-pressed={world.speed == speed}
          on.click={world.set_speed(speed)}
        >
          match speed {
            :paused => <Icon name={icons.pause}/>
            :usual => <Icon name={icons.play}/>
            :fast => <Icon name={icons.fast_forward}/>
          }
        </button>
      }
    </div>
    <About/>
  </div>
}
