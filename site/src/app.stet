import site
import ./map/dragging
import ./map/map { MapFrame }
import ./panel/approach { Approach }
import ./panel/drive_card { DriveCard }
import ./panel/risk_card { RiskCard }
import ./planner

const config = site.Config { base: "./", wasm: ["site/src/world/region", "site/src/world/relief"] }

view Page() {
  <div class="page dark" on.keydown.escape={dragging.cancel()}>
    <header>
      <h1>"Landing Ellipse Placer"</h1>
      <h2>{planner.region.name}</h2>
    </header>
    <main>
      <section class="chart" aria-label="Map">
        <MapFrame/>
        <Approach/>
      </section>
      <aside>
        <RiskCard/>
        <DriveCard/>
      </aside>
    </main>
  </div>
}
