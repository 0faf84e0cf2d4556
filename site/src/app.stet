import site
import widgets/toasts
import ./finder/finder { Finder }
import ./guide { Guide }
import ./keys
import ./map/layer_bar { LayerBar }
import ./map/map { MapFrame }
import ./masthead { Masthead }
import ./panel/actions { Actions }
import ./panel/approach { Approach }
import ./panel/drive_card { DriveCard }
import ./panel/risk_card { RiskCard }
import ./panel/stranded_card { StrandedCard }
import ./sites/comparison { Comparison }

const config = site.Config {
  base: "./",
  wasm: [
    "site/src/rules/risk_map", "site/src/rules/sweep", "site/src/world/region",
    "site/src/world/relief",
  ],
}

view Page() {
  <div class="page dark" on.keydown={keys.press(event)}>
    <Masthead/>
    <main>
      <section class="chart" aria-label="Map">
        <LayerBar/>
        <MapFrame/>
        <Approach/>
      </section>
      <aside>
        <RiskCard/>
        <StrandedCard/>
        <DriveCard/>
        <Actions/>
      </aside>
      <Finder/>
      <Comparison/>
    </main>
    <Guide/>
    <toasts.ToastList/>
  </div>
}
