// Holds all 9,999 regions to a recorded digest, where the tests hold ten. It takes minutes, so the
// gate leaves it out. Run it after any change to site/src/world/, or to the toolchain:
//
//     stet build slow/every_region.stet -o tmp/every_region && tmp/every_region
import codec
import parallel
import sha256
import ../site/src/rules/terrain { classify }
import ../site/src/world/region { RegionNumber, invent_region, last_region }

const recorded = "4d7b867a3e2eb9e6"

// All that a region's figures come from: each cell's class, the targets and the corridor.
fn digest_of(number: RegionNumber) -> Text {
  region = invent_region(number)
  var digest = sha256.Sha256()
  for row in region.terrain.cells.rows { digest.add(row.map(cell => u8(Int(classify(cell))))) }
  for target in region.targets {
    digest.add("{target.science.name} {target.spot.x} {target.spot.y};")
  }

  digest.add("{region.corridor.first} {region.corridor.last}")
  codec.hex(digest.digest())
}

fn main() -> u8 {
  digests = parallel.filled_by(last_region, at => digest_of(at + 1))
  found = codec.hex(sha256.sha256(digests.join(""))[..8])
  if found != recorded {
    Log.line("The regions' digest is {found}, so some saved pins and links have changed.")
    return 1
  }

  Console.print("Every region is as it was.")
  0
}
