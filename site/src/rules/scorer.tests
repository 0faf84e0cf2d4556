import ../world/region { invent_region }
import ./driving { distances_to }
import ./grid { Grid }
import ./oval { Lander, footprint }
import ./placement { Placement }
import ./risk { touchdowns }
import ./score { score_for }
import ./sketches { example_of }

test "every score is the plain one, over a whole region and in its corners" {
  set_time_limit(120s)
  (number, lander, heading) =
    each((1, Lander.precision, 55), (23, Lander.guided, 0), (2, Lander.ballistic, 90))
  region = invent_region(number)
  ticked = region.targets.map(it => it.distances)
  (scorer, stencil) = (Scorer(region.terrain, ticked), Stencil(footprint(lander, heading)))
  for y in [0, 30, 36, 70, 120, 159] {
    for x in [0, 26, 39, 90, 128, 190, 239] {
      aim = Spot { x, y }
      under = touchdowns(region.terrain, Placement { lander, aim, heading })
      expect scorer.score(stencil, aim) == score_for(under, ticked)
    }
  }
}

test "an oval that a wall cuts just in half reaches both sides, and strands every safe landing" {
  terrain = Terrain {
    cells: Grid.filled_by(101, 41, spot => example_of(if spot.x == 50 { :steep } else { :safe })),
  }

  ticked = [Spot { x: 0, y: 20 }, Spot { x: 100, y: 20 }].map(it => distances_to(terrain, it))
  (scorer, stencil) = (Scorer(terrain, ticked), Stencil(footprint(:precision, 90)))
  for x in [49, 50, 51, 200] {
    aim = Spot { x, y: 20 }
    under = touchdowns(terrain, Placement { lander: :precision, aim, heading: 90 })
    expect scorer.score(stencil, aim) == score_for(under, ticked)
  }

  halved = scorer.score(stencil, Spot { x: 50, y: 20 })
  expect halved.targets_reached() == 2 and halved.stranded is some(chance) and chance > 900
}
