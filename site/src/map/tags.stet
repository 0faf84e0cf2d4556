// Where the candidates' tags go. Each stands beside its aim, which leaves room for a pin's number
// there, and for the Safest tag where that repeats another.
import ../rules/grid { Spot }
import ../rules/placement { map_columns, map_rows }

pub const half_height = 2.5
const pin_radius = 3.0
const gap = 3.8

// A marker's sizes, in cells, on a wide map and on a phone's.
const scales = [1.0, 2.0]

// `east` and `south` are from the aim to the tag's middle, before it's scaled.
pub data Tag { aim: Spot, half_width: F64, east: F64 = 0.0, south: F64 = 0.0 }

// Each tag goes on the first side that has the fewest clashes with the map's edge, the other tags,
// and the numbers that are at the pins or would be at the aims. The last is the widest, so it
// chooses first.
pub fn arrange(wanted: [Tag], pins: [Spot]) -> List<Tag> {
  numbers = (pins + wanted.map(tag => tag.aim)).map(aim => Tag { aim, half_width: pin_radius })
  var placed = List<Tag>()
  for tag in reverse wanted {
    (across, down) = (gap + tag.half_width, gap + half_height)
    sides = [
      Tag { ..tag, south: -down },
      Tag { ..tag, south: down },
      Tag { ..tag, east: across },
      Tag { ..tag, east: -across },
    ]
    placed.push(
      sides.min_by(
        side => count_off_the_map(side)
          + count_overlaps(side, numbers)
          + count_overlaps(side, placed)
      ) else panic("there are four sides")
    )
  }

  placed.reversed()
}

fn count_overlaps(tag: Tag, others: [Tag]) -> Int {
  scales.sum(scale => others.count(other => overlap(tag, other, scale)))
}

fn Tag.middle(self, scale: F64) -> (F64, F64) {
  (F64(@aim.x) + 0.5 + @east * scale, F64(@aim.y) + 0.5 + @south * scale)
}

fn count_off_the_map(tag: Tag) -> Int {
  scales.count(scale => {
    (x, y) = tag.middle(scale)
    min(x, F64(map_columns) - x) < tag.half_width * scale
      or min(y, F64(map_rows) - y) < half_height * scale
  })
}

fn overlap(a: Tag, b: Tag, scale: F64) -> Bool {
  (from, to) = (a.middle(scale), b.middle(scale))
  (from.0 - to.0).abs() < (a.half_width + b.half_width) * scale
    and (from.1 - to.1).abs() < (half_height + pin_radius) * scale
}

test "a tag goes above its aim, unless the map's edge, a pin or another tag is in the way" {
  tag = Tag { aim: Spot { x: 100, y: 50 }, half_width: 2.5 }
  expect arrange([tag, tag], []).map(it => it.south < 0.0) == [false, true]
  expect arrange([tag], [Spot { x: 101, y: 40 }])[0].south > 0.0
  expect arrange([Tag { ..tag, aim: Spot { x: 100, y: 9 } }], [])[0].south > 0.0
  expect arrange([Tag { ..tag, aim: Spot { x: 238, y: 50 } }], [])[0].east < 0.0
}
