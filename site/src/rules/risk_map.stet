// The risk of aiming at each part of the map, with one lander and heading.
import ./grid { Grid, Spot }
import ./oval { Heading, Lander, footprint }
import ./placement { map_columns, map_rows }
import ./risk { lay_over, risk }
import ./terrain { Terrain }

// Only every second cell each way is tried, which is four times as quick.
const stride = 2

export fn risk_map(terrain: Terrain, lander: Lander, heading: Heading) -> Grid<Int> {
  patches = footprint(lander, heading)
  Grid.filled_by<Int>(map_columns / stride, map_rows / stride, block => {
    risk(lay_over(terrain, patches, Spot { x: block.x * stride, y: block.y * stride }))
  })
}

pub fn risk_near(risks: Grid<Int>, aim: Spot) -> Int {
  risks.at(Spot { x: aim.x / stride, y: aim.y / stride })
}
