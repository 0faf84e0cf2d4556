// How likely the current placement is to leave the rover cut off.
import ../planner
import ../words { percent }

pub view StrandedCard() {
  <section class="stranded" aria-labelledby="stranded-title">
    <div class="headline">
      <h2 id="stranded-title">
        "Stranded"
        <small>"Chance of landing safely, but cut off from a ticked target in reach"</small>
      </h2>
      <strong role="status">{planner.score.stranded.map(percent) else "None"}</strong>
    </div>
  </section>
}
