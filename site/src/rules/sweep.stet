// The search of the map, which tries one lander at every cell, on each of a few headings. It goes a
// row at a time, so that a page can show its progress, and can share a thread with it.
import ./driving { Distances }
import ./fit { Ceiling, max_ceiling }
import ./grid { Spot, cell_meters }
import ./hazards { Hazards }
import ./off_aim { AimError, RiskArea, is_off_aim_risk, is_within, off_aim_risk }
import ./oval { Heading, Lander, Patch, footprint }
import ./placement { Aim, Corridor, Placement, map_columns, map_rows }
import ./risk { PerMille, risk_at, touchdowns }
import ./score { Score, has_one_score, is_score, score_for }
import ./scorer { Scorer, Stencil, cells_under }
import ./shortlist { Outcome, Prospect, is_eligible, is_safer, ranks_before, shortlist }
import ./terrain { Terrain }

part proofs/sweep

// All that a search depends on. `ticked` has the distances to each ticked target.
pub data Brief {
  terrain: Terrain,
  corridor: Corridor,
  ticked: List<Distances>,
  lander: Lander,
  error: AimError,
  ceiling: Ceiling,
}

// A search tries every cell, on the corridor's two ends and each multiple of 5° between them.
pub spec fn is_tried(brief: Brief, placement: Placement) -> Bool {
  placement.lander == brief.lander and is_heading_tried(placement.heading, brief.corridor)
}

pub spec fn is_heading_tried(heading: Int, corridor: Corridor) -> Bool {
  heading == corridor.first
    or heading == corridor.last
    or (corridor.first < heading < corridor.last and heading % 5 == 0)
}

// A placement's figures, worked out plainly. This is what the search is proved against, and neither
// the search nor the panel calls it.
pub fn prospect_at(brief: Brief, placement: Placement) -> Prospect? {
  score = score_for(touchdowns(brief.terrain, placement), brief.ticked)
  Prospect.of(placement, score, off_aim_risk(Hazards(brief.terrain), placement, brief.error))
}

// This placement is one that's tried, and these are the figures that `prospect_at` gives it.
pub spec fn is_real(brief: Brief, prospect: Prospect) -> Bool {
  opaque

  is_tried(brief, prospect.placement)
    and if prospect_at(brief, prospect.placement) returns found { found == prospect }
}

// The same, and `prospect_at` does return there.
pub spec fn is_rival(brief: Brief, prospect: Prospect) -> Bool {
  opaque

  is_tried(brief, prospect.placement)
    and prospect_at(brief, prospect.placement) returns _
    and prospect_at(brief, prospect.placement) == prospect
}

// What a search has to find, said of the whole map.
pub spec fn is_answer(brief: Brief, outcome: Outcome) -> Bool {
  match outcome {
    :found(candidates, safest) => 1 <= candidates.size <= 5
      and (every at in 0..candidates.size { is_next(brief, candidates[..at], candidates[at]) })
      and (candidates.size == 5 or every other: Prospect {
        if is_rival(brief, other) { not is_eligible(other, brief.ceiling, candidates) }
      })
      and is_real(brief, safest)
      and safest.exposure <= brief.ceiling
      and every other: Prospect {
        if is_rival(brief, other) and other.exposure <= brief.ceiling {
          not is_safer(other, safest)
        }
      }
    :nothing_fits(some(lowest)) => lowest > brief.ceiling
      and (any it: Prospect { is_real(brief, it) and it.exposure == lowest })
      and every it: Prospect {
        if is_rival(brief, it) { it.exposure >= lowest }
      }
    :nothing_fits(none) => every it: Prospect {
      if is_rival(brief, it) { it.exposure > 200 }
    }
  }
}

// It fits and is far enough from the earlier candidates, and nothing else that is ranks before it.
pub spec fn is_next(brief: Brief, earlier: [Prospect], next: Prospect) -> Bool {
  is_real(brief, next) and is_eligible(next, brief.ceiling, earlier) and every other: Prospect {
    if is_rival(brief, other) and is_eligible(other, brief.ceiling, earlier) {
      not ranks_before(other, next)
    }
  }
}

pub const heading_step = 5

fn heading_after(heading: Heading, corridor: Corridor) -> Heading? {
  if heading >= corridor.last { return none }
  min((heading / heading_step + 1) * heading_step, corridor.last)
}

fn count_headings(corridor: Corridor) -> Int {
  var count = 1, heading = corridor.first
  while heading_after(heading, corridor) is some(next) { (count, heading) = (count + 1, next) }
  count
}

// The work on one heading. `y` is the next row to try.
type Pass { heading: Heading, area: RiskArea, stencil: Stencil, y: Int = 0 }

fn Pass.new(brief: Brief, hazards: Hazards, heading: Heading) -> Pass {
  claim result.heading == heading and result.y == 0
  claim identical(result.area.terrain, hazards.terrain) and is_ready(result, brief.lander)

  reach = brief.error / cell_meters
  patches = footprint(brief.lander, heading)
  stencil = Stencil(patches)
  var area = RiskArea(hazards, patches, Spot { x: -reach, y: -reach }, map_columns + 2 * reach)
  for _ in 0..2 * reach { area.add_row(hazards) }

  Pass { heading, area, stencil }
}

// A placement is kept if its exposure is within `limit`. That falls to the lowest exposure so far,
// in case nothing fits, but never below the ceiling.
pub unique type Sweep {
  pub readonly brief: Brief,
  hazards: Hazards,
  scorer: Scorer,
  pass: Pass,
  rows_done: Int = 0,
  kept: List<Prospect> = [],
  limit: Int = max_ceiling,
}
  claim identical(@hazards.terrain, @brief.terrain) and is_set_up(@brief, @scorer, @pass)
  claim keeps_the_best(@brief, @kept, @limit, @pass.heading, @pass.y, 0)

export fn start(take brief: Brief) -> Sweep {
  claim identical(result.brief, brief)

  hazards = Hazards(brief.terrain)
  scorer = Scorer(brief.terrain, brief.ticked)
  pass = Pass(brief, hazards, brief.corridor.first)
  Sweep { brief, hazards, scorer, pass }
}

pub type Progress = under_way(percent: Int) | done(Outcome)

export fn advance(edit sweep: Sweep, rows: Size) -> Progress {
  claim identical(sweep.brief, old sweep.brief)
  claim if result is :done(outcome) { is_answer(sweep.brief, outcome) }

  for _ in 0..rows {
    if sweep.pass.y == map_rows {
      heading =
        heading_after(sweep.pass.heading, sweep.brief.corridor) else return :done(sweep.outcome())
      sweep.pass = Pass(sweep.brief, sweep.hazards, heading)
    }

    sweep.try_row()
  }

  :under_way(100 * sweep.rows_done / (map_rows * count_headings(sweep.brief.corridor)))
}

fn Sweep.outcome(self) -> Outcome {
  proved require @pass.y == map_rows and @pass.heading >= @brief.corridor.last
  claim is_answer(@brief, result)

  prove every it: Prospect {
    if is_rival(@brief, it) and it.exposure <= @limit { @kept.has(it) }
  }

  shortlist(@kept, @brief.ceiling)
}

fn Sweep.try_row(edit self) {
  claim identical(@brief, old @brief)

  @pass.area.add_row(@hazards)
  for x in 0..map_columns {
    invariant keeps_the_best(@brief, @kept, @limit, @pass.heading, @pass.y, x)

    prospect = prospect_within(@limit, @brief, @scorer, @pass, Spot { x, y: @pass.y }) else continue
    @kept.push(prospect)
    @limit = max(@brief.ceiling, prospect.exposure)
  }

  @pass.y += 1
  @rows_done += 1
}

// Most placements are ruled out by their risk or their off-aim risk, which cost far less to find
// than their drives.
fn prospect_within(limit: Int, brief: Brief, scorer: Scorer, pass: Pass, aim: Aim) -> Prospect? {
  proved require is_set_up(brief, scorer, pass)
  spec here = Placement { lander: brief.lander, aim, heading: pass.heading }
  claim if result is some(it) {
    it.placement == here and it.exposure <= limit and is_real(brief, it)
  }

  claim every it: Prospect {
    if is_rival(brief, it) and it.placement == here and it.exposure <= limit { result == it }
  }

  proof exposure_bounds_the_risks(brief, here, pass.area.patches)
  if pass.area.risk_of(aim) > limit { return none }
  off_aim = pass.area.off_aim_risk(aim, brief.error)
  if off_aim > limit { return none }

  placement = Placement { lander: brief.lander, aim, heading: pass.heading }
  score = scorer.score(pass.stencil, aim)
  proof prospect_at_agrees(brief, placement, pass.area.patches, score, off_aim)
  prospect = try Prospect.of(placement, score, off_aim)
  if prospect.exposure <= limit { prospect } else { none }
}
