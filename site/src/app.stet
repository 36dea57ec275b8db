import ./views/city_map { CityMap }

view Page() {
  <main class="app light">
    <header class="masthead">
      <hgroup>
        <h1>"What Blocked the Drain"</h1>
        <p>"An imagined Mohenjo-daro. The streets and households are invented."</p>
      </hgroup>
    </header>
    <CityMap/>
  </main>
}
