// The risk of the current placement, and what it's made of.
import ../planner
import ../rules/clearance { Clearance }
import ../rules/risk { Share, breakdown }
import ../rules/terrain { Ground, lander_slope_limit, rock_limit, rover_slope_limit }
import ../words { name_of, percent, position }

pub view RiskCard() {
  live shares = breakdown(planner.under)

  <section class="risk" aria-labelledby="risk-title">
    <div class="headline">
      <h2 id="risk-title">"Landing risk"<small>"Chance of ground not known to be safe"</small></h2>
      <output>{planner.site.shown(:risk)}</output>
    </div>
    <p class="off-aim">
      <span>
        "Off-aim risk "<small>"if the aim is up to {planner.aim_error.with_commas()} m out"</small>
      </span>
      <strong>{planner.site.shown(:off_aim)}</strong>
    </p>
    <div class="meter" aria-hidden="true">
      for share in @shares if share.cells > 0 {
        <span class="ground-{share.ground.name}" style.flex-grow={share.chance}></span>
      }
    </div>
    <ul class="shares">
      for share in @shares {
        <li class="ground-{share.ground.name}" class.absent={share.cells == 0}>
          <span class="name">
            "{name_of(share.ground)} "<small>{meaning_of(share.ground)}</small>
          </span>
          <small class="cells">{share.cells.with_noun("cell", "cells")}</small>
          <span class="chance">{chance_of(share)}</span>
        </li>
      }
    </ul>
    <div>
      <p class="whole">
        <small>"Aimed at {position(planner.placement.aim)}"</small>
        <small class="cells">"{planner.under.size.with_noun("cell", "cells")} in all"</small>
      </p>
      <p class="clearance"><small>{clearance_line(planner.clearance)}</small></p>
    </div>
  </section>
}

fn clearance_line(clearance: Clearance) -> Text {
  name = name_of(clearance.ended_by)
  if clearance.meters == 0 { return "No clearance: aimed at {name}" }
  "Safe for {clearance.meters.with_commas()} m around the aim, then {name}"
}

// Ground that's under the oval is never shown as having no chance.
fn chance_of(share: Share) -> Text {
  if share.chance == 0 and share.cells > 0 { "<0.1%" } else { percent(share.chance) }
}

fn meaning_of(ground: Ground) -> Text {
  match ground {
    :steep => "over {rover_slope_limit}°"
    :boulders => "over {rock_limit}% rock"
    :slope => "over {lander_slope_limit}°"
    :unsurveyed => "or off the map"
    :crater | :safe => ""
  }
}

expect chance_of(Share { ground: :slope, cells: 1, chance: 0 }) == "<0.1%"
expect chance_of(Share { ground: :slope, cells: 0, chance: 0 }) == "0.0%"
