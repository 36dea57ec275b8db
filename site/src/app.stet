import widgets/tooltips
import ./views/city_map { CityMap }
import ./views/masthead { Masthead }
import ./views/panel { Panel }
import ./views/sieve { Sieve }

view Page() {
  <main class="app light">
    <Masthead/>
    <CityMap/>
    <Panel/>
    <Sieve/>
    <tooltips.Tooltips/>
  </main>
}
