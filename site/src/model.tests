// A slow, plain way to get the page's figures, which shares no arithmetic with it. It only handles
// the guided lander flying due east.
import ./rules/driving { Distances, meters_from }
import ./rules/grid { Spot }
import ./rules/terrain { Ground, Terrain }

pub data Hit { spot: Spot, ground: Ground, density: F64 }

pub fn hits(terrain: Terrain, x: Int, y: Int) -> List<Hit> {
  var found = List<Hit>()
  for south in -20..=20 {
    for east in -40..=40 {
      out = (F64(east) / 32.0).powi(2) + (F64(south) / 12.0).powi(2)
      spot = Spot { x: x + east, y: y + south }
      if out <= 1.0 {
        found.push(Hit { spot, ground: terrain.ground_at(spot), density: (-9.0 * out / 2.0).exp() })
      }
    }
  }

  found
}

pub fn percent_on(all: [Hit], ground: Ground) -> F64 {
  100.0 * all.filter(it => it.ground == ground).sum(it => it.density) / all.sum(it => it.density)
}

// Sorts the safe hits by their drive, and walks up to this share of them.
pub fn km_at(all: [Hit], distances: Distances, share: F64) -> F64? {
  safe = all
    .filter(it => it.ground == :safe)
    .sorted_by(it => meters_from(distances, it.spot) else 9_999_999)
  var left = share * safe.sum(it => it.density)
  for hit in safe {
    left -= hit.density
    if left <= 0.0 { return F64(try meters_from(distances, hit.spot)) / 1000.0 }
  }

  none
}

// A target is in reach if it has a median drive.
pub fn percent_stranded(all: [Hit], ticked: [Distances]) -> F64? {
  in_reach = ticked.filter(distances => km_at(all, distances, 0.5) is not none)
  if in_reach.is_empty() { return none }

  var served = all.filter(it => it.ground == :safe)
  for distances in in_reach {
    served.retain(it => meters_from(distances, it.spot) is not none)
  }

  percent_on(all, :safe) - 100.0 * served.sum(it => it.density) / all.sum(it => it.density)
}

// The number in a text such as "12.5%" or "3.1 km".
pub fn figure(text: Str) -> F64 {
  text.replace("%", "").replace(" km", "").replace("<", "").to_float()
    else panic("that isn't a figure")
}
