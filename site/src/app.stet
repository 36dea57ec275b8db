import widgets/shortcuts
import widgets/tooltips
import ./commands
import ./views/city_map { CityMap }
import ./views/masthead { Masthead }
import ./views/panel { Panel }
import ./views/sieve { Sieve }

view Page() {
  var listener = shortcuts.Listener()

  <main
    class="app light"
    on.keydown={
      if @listener.press(event, commands.all) is some(chosen) { commands.run(chosen, event.repeat) }
    }
  >
    <Masthead/>
    <CityMap/>
    <Panel/>
    <Sieve/>
    <tooltips.Tooltips/>
  </main>
}
