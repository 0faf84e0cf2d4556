// How likely the current placement is to leave the rover cut off, and whether it then fits.
import ../planner
import ./fit_note { FitNote }

pub view StrandedCard() {
  <section class="stranded" aria-labelledby="stranded-title">
    <div class="headline">
      <h2 id="stranded-title">
        "Stranded"
        <small>"Chance of landing safely, but cut off from a ticked target in reach"</small>
      </h2>
      <strong role="status">{planner.site.shown(:stranded)}</strong>
    </div>
    <p class="fit"><FitNote site={planner.site}/></p>
  </section>
}
