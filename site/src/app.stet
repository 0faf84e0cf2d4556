import site
import ./map/map { Map }
import ./planner

const config = site.Config { base: "./", wasm: ["site/src/world/region", "site/src/world/relief"] }

view Page() {
  <main class="dark">
    <h1>{planner.region.name}</h1>
    <Map/>
  </main>
}
