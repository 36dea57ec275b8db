import widgets/tooltips
import ./views/city_map { CityMap }
import ./views/masthead { Masthead }

view Page() {
  <main class="app light">
    <Masthead/>
    <CityMap/>
    <tooltips.Tooltips/>
  </main>
}
