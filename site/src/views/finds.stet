// The things that have been plucked out, any of which can be dropped in again.
import ../reading
import ../rules/things { Thing }
import ../world
import ./picture { Picture }

pub view Finds() {
  <h2>"Your finds"</h2>
  <ul class="finds">
    for thing in Thing.all {
      if world.survey.finds.has(thing) {
        <li>
          <button
            class="plain"
            aria-label={thing.label}
            data-tip={thing.label}
            aria-pressed={reading.subject == :holding(thing)}
            on.click={reading.toggle_holding(thing)}
          >
            <Picture cause={:lost(thing)}/>
          </button>
        </li>
      } else {
        <li aria-hidden="true"></li>
      }
    }
  </ul>
  <p class="hint" role="status">
    if reading.subject is :holding(thing) {
      "Choose a corner on the map for the {thing.label.lower_ascii()}."
    } else if world.survey.finds.is_empty() {
      "The lost things that you pluck out are kept here."
    } else {
      "Take one, and drop it in a drain to start a diary of your own."
    }
  </p>
}
