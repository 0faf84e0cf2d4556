// Random landings, which show what the weights mean. No figure is worked out from them.
import random
import ./risk { Touchdown }
import ./terrain { Ground }

// The place is in cells, and is somewhere inside the cell that was hit.
pub data Landing { x: F64, y: F64, ground: Ground }

pub fn fly(under: [Touchdown], count: Size, seed: Int) -> List<Landing> {
  var rng = random.new(seed)
  weights = under.map(it => F64(it.weight))
  List.filled_by(count, _ => {
    hit = under[rng.weighted(weights) else panic("every oval has cells under it")]
    (east, south) = (0.1 + 0.8 * rng.float(), 0.1 + 0.8 * rng.float())
    Landing { x: F64(hit.spot.x) + east, y: F64(hit.spot.y) + south, ground: hit.ground }
  })
}
