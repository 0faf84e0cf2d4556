part of sweep

spec fn is_ready(pass: Pass, lander: Lander) -> Bool {
  footprint(lander, pass.heading) returns _
    and pass.area.patches == footprint(lander, pass.heading)
    and pass.stencil.patches == pass.area.patches
}

// The quick ways of finding the figures are all set up for this brief, and the pass's heading.
spec fn is_set_up(brief: Brief, scorer: Scorer, pass: Pass) -> Bool {
  identical(scorer.terrain, brief.terrain)
    and identical(scorer.ticked, brief.ticked)
    and identical(pass.area.terrain, brief.terrain)
    and is_ready(pass, brief.lander)
    and is_heading_tried(pass.heading, brief.corridor)
}

// Placements are tried a heading at a time, and then in reading order.
spec fn comes_before(placement: Placement, heading: Int, y: Int, x: Int) -> Bool {
  placement.heading < heading
    or (placement.heading == heading
      and (placement.aim.y < y or (placement.aim.y == y and placement.aim.x < x)))
}

// Each placement so far that's within the limit has been kept, and the limit has only fallen as far
// as one that was.
spec fn keeps_the_best(
  brief: Brief,
  kept: [Prospect],
  limit: Int,
  heading: Int,
  y: Int,
  x: Int,
) -> Bool {
  brief.ceiling <= limit <= max_ceiling
    and (limit == max_ceiling or any it in kept { it.exposure <= limit })
    and (every it in kept { is_real(brief, it) })
    and every it: Prospect {
      if is_rival(brief, it)
          and comes_before(it.placement, heading, y, x)
          and it.exposure <= limit {
        kept.has(it)
      }
    }
}

// A placement's exposure is no lower than the risk of any aim within the error.
proof fn exposure_bounds_the_risks(brief: Brief, placement: Placement, patches: [Patch]) {
  require footprint(placement.lander, placement.heading) returns _
  require patches == footprint(placement.lander, placement.heading)
  claim if prospect_at(brief, placement) returns some(found) {
    found.placement == placement and every east: Int {
      every south: Int {
        if is_within(east, south, brief.error) {
          risk_at(brief.terrain, patches, placement.aim.x + east, placement.aim.y + south)
            <= found.exposure
        }
      }
    }
  }

  claim is_within(0, 0, brief.error)
}

proof fn prospect_at_agrees(
  brief: Brief,
  placement: Placement,
  patches: [Patch],
  score: Score,
  off_aim: PerMille,
) {
  require footprint(placement.lander, placement.heading) returns _
  require patches == footprint(placement.lander, placement.heading)
  require is_score(cells_under(brief.terrain, patches, placement.aim), brief.ticked, score)
  require is_off_aim_risk(brief.terrain, patches, placement.aim, brief.error, off_aim)
  claim if prospect_at(brief, placement) returns found {
    found == Prospect.of(placement, score, off_aim)
  }

  if touchdowns(brief.terrain, placement) returns under
      and score_for(under, brief.ticked) returns plain {
    prove under == cells_under(brief.terrain, patches, placement.aim)
    has_one_score(under, brief.ticked, score, plain)
  }
}
