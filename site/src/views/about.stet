import icons { Icon }
import widgets/dialog
import widgets/shortcuts
import ../commands

pub view About() {
  var is_open = false

  <button class="ghost icon" aria-label="About" data-tip="About" on.click={@is_open = true}>
    <Icon name={icons.info}/>
  </button>
  if @is_open {
    <dialog.Dialog aria-label="About this city" on.close={@is_open = false}>
      <h2>"What's real, and what isn't"</h2>
      <p>
        "Mohenjo-daro stood by the Indus some 4,500 years ago. Its houses really did empty into brick "
        "drains, it had a Great Bath, and toy carts, seals and dice have been dug out of its ruins."
      </p>
      <p>
        "Everything else here is invented: the streets, the households, their feasts and who lost what. "
        "The drains are drawn wide and uncovered, so that you can see in."
      </p>
      <p>
        "Each speck keeps the house, the material and the day that it came from, and only goes downhill. "
        "A blockage catches only a share of what reaches it, in order of arrival, and nothing once it's full. "
        "The rest seeps through, and so does a speck that's too close behind another."
      </p>
      <h3>"Getting about"</h3>
      <p>
        "Drag the map to move it, and scroll or pinch to zoom. Pick a blockage, a stripe or a house."
      </p>
      <shortcuts.Sheet commands={commands.all}/>
      <footer><button class="primary" on.click={@is_open = false}>"Close"</button></footer>
    </dialog.Dialog>
  }
}
