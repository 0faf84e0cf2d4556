// Small terrains for tests, drawn as text.
import ./grid { Grid }
import ./terrain { Cell, Ground, Reading, Terrain }

pub table example_of(ground: Ground) -> Cell {
  :safe       => :surveyed(Reading { slope: 2 })
  :slope      => :surveyed(Reading { slope: 15 })
  :steep      => :surveyed(Reading { slope: 30 })
  :crater     => :surveyed(Reading { slope: 2, is_in_crater: true })
  :boulders   => :surveyed(Reading { slope: 2, rock_percent: 30 })
  :unsurveyed => :unsurveyed
}

fn ground_for(mark: u8) -> Ground {
  match mark {
    '.' => :safe
    '/' => :slope
    '#' => :steep
    'o' => :crater
    '*' => :boulders
    '?' => :unsurveyed
    else => panic("a sketch has an unknown mark")
  }
}

pub fn sketch(rows: List<Text>) -> Terrain {
  Terrain {
    cells: Grid.filled_by(
      rows[0].size,
      rows.size,
      spot => example_of(ground_for(rows[spot.y][spot.x])),
    ),
  }
}

// Fills a square by repeating the given classes, or with safe ground if there are none.
pub fn patchwork(side: Size, grounds: [Ground]) -> Terrain {
  Terrain {
    cells: Grid.filled_by(side, side, spot => {
      example_of(
        if grounds.is_empty() { :safe } else { grounds[(spot.y * side + spot.x) % grounds.size] }
      )
    }),
  }
}
