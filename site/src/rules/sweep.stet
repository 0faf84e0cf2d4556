// Tries one lander at every cell of the map, on each of a few headings. It goes a row at a time, so
// that a page can show its progress, and can share a thread with it.
import ./driving { Distances }
import ./fit { Ceiling, max_ceiling }
import ./grid { Spot, cell_meters }
import ./hazards { Hazards }
import ./off_aim { AimError, RiskArea }
import ./oval { Heading, Lander, footprint }
import ./placement { Aim, Corridor, Placement, map_columns, map_rows }
import ./scorer { Scorer, Stencil }
import ./shortlist { Outcome, Prospect, shortlist }
import ./terrain { Terrain }

// All that a search depends on. `ticked` has the distances to each ticked target.
pub data Brief {
  terrain: Terrain,
  corridor: Corridor,
  ticked: List<Distances>,
  lander: Lander,
  error: AimError,
  ceiling: Ceiling,
}

pub const heading_step = 5

// The corridor's two ends are tried, and each multiple of the step between them.
fn heading_after(heading: Heading, corridor: Corridor) -> Heading? {
  if heading >= corridor.last { return none }
  min((heading / heading_step + 1) * heading_step, corridor.last)
}

fn count_headings(corridor: Corridor) -> Int {
  var count = 1, heading = corridor.first
  while heading_after(heading, corridor) is some(next) { (count, heading) = (count + 1, next) }
  count
}

// The work on one heading. `y` is the next row to try.
type Pass { heading: Heading, area: RiskArea, stencil: Stencil, y: Int = 0 }

fn Pass.new(brief: Brief, hazards: Hazards, heading: Heading) -> Pass {
  reach = brief.error / cell_meters
  patches = footprint(brief.lander, heading)
  stencil = Stencil(patches)
  var area = RiskArea(hazards, patches, Spot { x: -reach, y: -reach }, map_columns + 2 * reach)
  for _ in 0..2 * reach { area.add_row(hazards) }
  Pass { heading, area, stencil }
}

// A placement is kept if its exposure is within `limit`. That falls to the lowest exposure so far,
// in case nothing fits, but never below the ceiling.
pub unique type Sweep {
  brief: Brief,
  hazards: Hazards,
  scorer: Scorer,
  pass: Pass,
  rows_done: Int = 0,
  kept: List<Prospect> = [],
  limit: Int = max_ceiling,
}
  claim identical(@pass.area.terrain, @hazards.terrain)

export fn start(take brief: Brief) -> Sweep {
  hazards = Hazards(brief.terrain)
  scorer = Scorer(brief.terrain, brief.ticked)
  pass = Pass(brief, hazards, brief.corridor.first)
  Sweep { brief, hazards, scorer, pass }
}

pub type Progress = under_way(percent: Int) | done(Outcome)

export fn advance(edit sweep: Sweep, rows: Size) -> Progress {
  for _ in 0..rows {
    if sweep.pass.y == map_rows {
      heading = heading_after(sweep.pass.heading, sweep.brief.corridor)
        else return :done(shortlist(sweep.kept, sweep.brief.ceiling))
      sweep.pass = Pass(sweep.brief, sweep.hazards, heading)
    }

    sweep.try_row()
  }

  :under_way(100 * sweep.rows_done / (map_rows * count_headings(sweep.brief.corridor)))
}

fn Sweep.try_row(edit self) {
  @pass.area.add_row(@hazards)
  for x in 0..map_columns {
    prospect = prospect_within(@limit, @brief, @scorer, @pass, Spot { x, y: @pass.y }) else continue
    @kept.push(prospect)
    @limit = max(@brief.ceiling, prospect.exposure)
  }

  @pass.y += 1
  @rows_done += 1
}

// Most placements are ruled out by their risk or their off-aim risk, which cost far less to find
// than their drives.
fn prospect_within(limit: Int, brief: Brief, scorer: Scorer, pass: Pass, aim: Aim) -> Prospect? {
  if pass.area.risk_of(aim) > limit { return none }
  off_aim = pass.area.off_aim_risk(aim, brief.error)
  if off_aim > limit { return none }

  placement = Placement { lander: brief.lander, aim, heading: pass.heading }
  prospect = try Prospect.of(placement, scorer.score(pass.stencil, aim), off_aim)
  if prospect.exposure <= limit { prospect } else { none }
}
