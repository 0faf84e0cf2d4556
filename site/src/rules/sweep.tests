import ./driving { distances_to }
import ./grid { Grid }
import ./off_aim { off_aim_risk }
import ./risk { touchdowns }
import ./score { score_for }
import ./sketches { example_of }

fn headings_in(corridor: Corridor) -> List<Int> {
  var headings: List<Int> = [corridor.first]
  while heading_after(headings[headings.size - 1], corridor) is some(next) { headings.push(next) }
  expect headings.size == count_headings(corridor)
  headings
}

test "the corridor's ends are tried, and each multiple of five between them, once" {
  expect headings_in(Corridor { first: 38, last: 52 }) == [38, 40, 45, 50, 52]
  expect headings_in(Corridor { first: 170, last: 180 }) == [170, 175, 180]
  expect headings_in(Corridor { first: 41, last: 44 }) == [41, 44]
  expect headings_in(Corridor { first: 0, last: 0 }) == [0]
}

// Only a patch in the map's south-east corner is surveyed, and it has a few craters.
fn corner_brief(error: AimError, ceiling: Ceiling) -> Brief {
  terrain = Terrain {
    cells: Grid.filled_by(map_columns, map_rows, spot => {
      if spot.x < 200 or spot.y < 144 { return :unsurveyed }
      example_of(if (spot.x * spot.x + 7 * spot.y) % 23 == 0 { :crater } else { :safe })
    }),
  }

  ticked = [Spot { x: 239, y: 159 }, Spot { x: 0, y: 0 }].map(it => distances_to(terrain, it))
  Brief {
    terrain,
    corridor: Corridor { first: 88, last: 90 },
    ticked,
    lander: :precision,
    error,
    ceiling,
  }
}

// Gives each placement on the patch its figures, plainly. Any other is mostly on unsurveyed ground.
fn plain_search(brief: Brief) -> Outcome {
  hazards = Hazards(brief.terrain)
  var prospects = List<Prospect>()
  for heading in [88, 90] {
    for y in 144..map_rows {
      for x in 200..map_columns {
        placement = Placement { lander: brief.lander, aim: Spot { x, y }, heading }
        score = score_for(touchdowns(brief.terrain, placement), brief.ticked)
        off_aim = off_aim_risk(hazards, placement, brief.error)
        prospects.push(Prospect.of(placement, score, off_aim) else continue)
      }
    }
  }

  shortlist(prospects, brief.ceiling)
}

test "a search gives what trying each placement in turn does, and its progress only rises" {
  set_time_limit(240s)
  (error, ceiling, rows) = each((0, 200, 1), (100, 10, 7), (1000, 200, 160))
  brief = corner_brief(error, ceiling)
  var sweep = start(copy brief), shown = 0
  loop {
    match advance(edit sweep, rows) {
      :under_way(percent) => {
        expect shown <= percent <= 100
        shown = percent
      }
      :done(outcome) => {
        expect outcome == plain_search(brief) and shown > 95
        expect (outcome is :found(_, _)) == (error == 0)
        expect (outcome == :nothing_fits(none)) == (error == 1000)
        if outcome is :found(_, safest) { expect prospect_at(brief, safest.placement) == safest }
        return
      }
    }
  }
}
