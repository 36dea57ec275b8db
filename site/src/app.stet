import widgets/tooltips
import ./views/city_map { CityMap }
import ./views/masthead { Masthead }
import ./views/panel { Panel }

view Page() {
  <main class="app light">
    <Masthead/>
    <CityMap/>
    <Panel/>
    <tooltips.Tooltips/>
  </main>
}
