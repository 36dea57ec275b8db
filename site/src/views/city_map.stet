import browser
import ../animation

pub view CityMap() {
  <section class="map" aria-label="The city">
    <canvas id="ground" aria-hidden="true"></canvas>
    <canvas
      id="specks"
      role="img"
      aria-label="The city from above"
      on.mount={await animation.run(element)}
    ></canvas>
  </section>
}
