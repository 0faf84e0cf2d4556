// How far the rover would drive to each science target.
import ../planner
import ../rules/typical { CutOff, Drive, Spread }
import ../words { km, km_figure }
import ../world/region { Science }

// The distance that a whole bar stands for. It only grows if a drive wouldn't fit.
live bar_meters = max(25_000, planner.drives.filter_map(longest_of).max() else 0)

fn longest_of(drive: Drive) -> Int? {
  if drive is :typical(spread) { spread.long else spread.median } else { none }
}

pub view DriveCard() {
  <section class="drives" aria-labelledby="drive-title">
    <div class="headline">
      <h2 id="drive-title">"Typical drive"<small>{summary()}</small></h2>
      <output>{planner.site.shown(:drive)}</output>
    </div>
    <ul>
      for i, target in planner.region.targets key i {
        <TargetRow science={target.science} drive={planner.drives[i]}/>
      }
    </ul>
  </section>
}

fn summary() -> Text {
  (reached, ticked) = (planner.score.targets_reached(), planner.score.drives.size)
  if ticked == 0 { return "Tick the targets that matter" }
  if reached == 0 { return "No ticked target is in reach" }
  "Mean for the {reached} in reach, of {ticked} ticked"
}

view TargetRow(science: Science, drive: Drive) {
  <li
    class="target-{science.name}"
    class.left-out={not planner.is_wanted(science)}
    class.cut-off={drive is not :typical(_)}
  >
    <label>
      <input
        type="checkbox"
        checked={planner.is_wanted(science)}
        on.change={planner.want(science, checked)}
      />
      {science.label}
    </label>
    match drive {
      :typical(spread) => {
        <strong>{km(spread.median)}</strong>
        <Bar spread={spread}/>
        if spread.long is some(long) {
          <small class="note">"{km_figure(spread.short)} to {km(long)}"</small>
        }
        if share_cut_off(spread.cut_off) is some(part) {
          <small class="note wide">"{part} of safe landings are cut off"</small>
        }
      }
      :mostly_unreachable(percent) => {
        <strong>"Mostly unreachable"</strong>
        <small class="note wide">"Only {share(percent)} of safe landings have a route"</small>
      }
      :unreachable => {
        <strong>"Unreachable"</strong>
        <small class="note wide">
          if planner.under.all(it => it.ground != :safe) {
            "The oval has no safe ground to start from"
          } else {
            "Cut off by steep slopes or unsurveyed ground"
          }
        </small>
      }
    }
  </li>
}

fn share(percent: Int) -> Text {
  if percent == 0 { "<1%" } else { "{percent}%" }
}

fn share_cut_off(cut_off: CutOff) -> Text? {
  match cut_off {
    :nothing => none
    :under_one_percent => "<1%"
    :percent(percent) => "{percent}%"
  }
}

view Bar(spread: Spread) {
  <div class="bar" aria-hidden="true">
    <span
      class="range"
      style.left="{along(spread.short)}%"
      style.right="{100.0 - along(spread.long else @bar_meters)}%"
    ></span>
    <span class="median" style.left="{along(spread.median)}%"></span>
  </div>
}

fn along(meters: Int) -> F64 { 100.0 * F64(meters) / F64(@bar_meters) }
