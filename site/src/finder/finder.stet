// The section where the map is searched for sites that fit.
import ./settings { Settings }

pub view Finder() {
  <section class="finder" aria-labelledby="finder-title" tabindex="-1">
    <h2 id="finder-title">
      "Sites that fit"
      <small>
        "A site fits if it has a ticked target in reach, and its exposure, "
        "which is its off-aim risk plus stranded, is at most the ceiling."
      </small>
    </h2>
    <form><Settings/></form>
  </section>
}
