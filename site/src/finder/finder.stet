// The section where the map is searched for sites that fit.
import icons { Icon }
import ../planner
import ../rules/fit { max_ceiling }
import ../sites/pins
import ../words { percent }
import ./aim_error_field { AimErrorField }
import ./candidate_table { CandidateTable }
import ./ceiling_field { CeilingField, Refusal }
import ./searching

pub view Finder() {
  <section class="finder" aria-labelledby="finder-title" tabindex="-1">
    <h2 id="finder-title">
      "Sites that fit"
      <small>
        "A site fits if it has a ticked target in reach, and its exposure, "
        "which is its off-aim risk plus stranded, is at most the ceiling."
      </small>
    </h2>
    <form on.submit={submit()}>
      <AimErrorField/>
      <CeilingField/>
      <button
        id="search"
        class="primary"
        disabled={not searching.has_targets}
        aria-busy={searching.is_under_way}
      >
        <Icon name={icons.search}/>"Search the map"
      </button>

      // A search may end just as this is pressed, so it keeps clear of where Pin all will be.
      if searching.is_under_way {
        <button
          type="button"
          on.click={
            searching.cancel()
            Window.focus("search")
          }
        >
          "Cancel"
        </button>
      }

      // This comes and goes as the field is left, so it's last, where it can't move a button that's
      // being pressed.
      <Refusal/>
    </form>
    <div class="search-state">
      <p role="status">{summary()}</p>
      <NextStep/>
    </div>
    if not searching.candidates.is_empty() { <CandidateTable/> }
  </section>
}

fn submit() { ceiling_field.unless_refused(() => searching.begin()) }

fn summary() -> Text {
  if not searching.has_targets { return "Tick at least one target to search." }
  ceiling = percent(planner.ceiling)
  match searching.progress {
    none => "The search tries the {planner.placement.lander.label} lander at every cell."
    some(:under_way(_)) => "Searching…"
    some(:done(:found(ranked, _))) => "Found {ranked.size.with_noun("site that fits", "separate sites that fit")} {ceiling}, and the safest."
    some(:done(:nothing_fits(some(lowest)))) =>
      "Nothing fits {ceiling}. The lowest ceiling that something would fit is {percent(lowest)}."
    some(:done(:nothing_fits(none))) =>
      "Nothing fits, and nothing would fit even {percent(max_ceiling)}."
  }
}

view NextStep() {
  match searching.progress {
    some(:under_way(done)) => <progress
      aria-label="Search progress"
      max="100"
      value={done}
    ></progress>
    some(:done(:nothing_fits(some(lowest)))) => <button
      on.click={
        searching.begin_at(lowest)
        Window.focus("search")
      }
    >
      "Search again at {percent(lowest)}"
    </button>
    some(:done(:found(_, _))) => <button
      on.click={pins.pin_all(searching.candidates.map(it => it.site.placement))}
    >
      <Icon name={icons.map_pin}/>"Pin all"
    </button>
    else => {}
  }
}
