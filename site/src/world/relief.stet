// Paints a landscape as an orbiter would see it, lit from the north-west.
import ../rules/grid { Grid, Spot, cell_meters }
import ../rules/placement { map_columns, map_rows }
import ./landforms { Point, ease }
import ./landscape { Landscape }

data Color { red: F64, green: F64, blue: F64 }

fn Color.toward(self, other: Color, part: F64) -> Color {
  Color {
    red: @red + (other.red - @red) * part,
    green: @green + (other.green - @green) * part,
    blue: @blue + (other.blue - @blue) * part,
  }
}

const lowland = Color { red: 118.0, green: 92.0, blue: 82.0 }
const plain = Color { red: 172.0, green: 120.0, blue: 86.0 }
const highland = Color { red: 214.0, green: 170.0, blue: 124.0 }
const basalt = Color { red: 104.0, green: 80.0, blue: 70.0 }
const shadow = Color { red: 30.0, green: 20.0, blue: 28.0 }
const sunlight = Color { red: 255.0, green: 230.0, blue: 196.0 }

// Four bytes for each pixel, which are red, green, blue and alpha. A cell is `detail` pixels wide.
export fn paint(landscape: Landscape, detail: Size) -> List<u8> {
  heights = landscape.heights(detail)
  rocks = Grid.filled_by(map_columns, map_rows, cell => landscape.rocks_at(Point.middle_of(cell)))
  var pixels = List<u8>()
  for y in 0..map_rows * detail {
    for x in 0..map_columns * detail {
      rock_percent = rocks.at(Spot { x: x / detail, y: y / detail })
      color = color_at(landscape, heights, rock_percent, Spot { x, y }, F64(detail))
      pixels.extend([byte(color.red), byte(color.green), byte(color.blue), 255])
    }
  }

  pixels
}

fn byte(level: F64) -> u8 { u8(level.to_int_clamped(0, 255)) }

fn color_at(
  landscape: Landscape,
  heights: Grid<F64>,
  rock_percent: F64,
  pixel: Spot,
  detail: F64,
) -> Color {
  point = Point { x: F64(pixel.x) / detail, y: F64(pixel.y) / detail }
  height = heights.at(pixel)
  ground = lowland
    .toward(plain, ease(-380.0, 0.0, height))
    .toward(highland, ease(-20.0, 260.0, height))
    .toward(basalt, 0.5 * ease(-0.1, 0.8, landscape.noise(7, point, 70.0, octaves: 4)))

  // Ground that rises away from the sun faces it.
  slope = (heights.at(pixel.plus(1, 1)) - height) * detail / F64(cell_meters)
  roughness = 0.05 + 0.9 * ease(7.0, 22.0, rock_percent)
  light = 1.7 * slope + roughness * landscape.noise(8, point, 0.7).powi(3)
  strength = light.abs() / (1.0 + light.abs())
  if light > 0.0 {
    ground.toward(sunlight, strength)
  } else {
    ground.toward(shadow, min(1.4 * strength, 1.0))
  }
}
