import codec
import math { pi }
import sha256

fn weight_in(patches: [Patch], east: Int, south: Int) -> Int? {
  patches.first_where(patch => patch.east == east and patch.south == south)?.weight
}

test "an oval that's flown due east reaches its half length east and west" {
  patches = footprint(:precision, 90)
  expect weight_in(patches, 0, 0) == 10_000

  // At three standard deviations a bell curve has e^-4.5 of its height.
  expect weight_in(patches, 18, 0) == 111 and weight_in(patches, -18, 0) == 111
  expect weight_in(patches, 0, 8) == 111 and weight_in(patches, 0, -8) == 111
  expect weight_in(patches, 19, 0) is none and weight_in(patches, 0, 9) is none
}

test "a heading of 45° points to the north-east" {
  patches = footprint(:guided, 45)
  expect weight_in(patches, 20, -20) is not none
  expect weight_in(patches, 20, 20) is none
}

test "the cells and their weights match a bell curve that's worked out in floats" {
  lander = each(Lander.ballistic, Lander.guided, Lander.precision)
  heading = each(0..=180)
  patches = footprint(lander, heading)
  (a, b) = (F64(lander.half_length), F64(lander.half_width))
  expect F64(patches.size).is_near(pi * a * b, 0.02 * pi * a * b)

  angle = F64(heading).to_radians()
  for patch in patches {
    (east, north) = (F64(patch.east), F64(-patch.south))
    along = (east * angle.sin() + north * angle.cos()) / (a / 3.0)
    across = (east * angle.cos() - north * angle.sin()) / (b / 3.0)
    expected = 10_000.0 * (-(along * along + across * across) / 2.0).exp()
    expect along.hypot(across) < 3.01
    expect F64(patch.weight).is_near(expected, 0.025 * expected)
  }
}

test "no cell that's well inside the oval is left out, on any heading" {
  lander = each(Lander.ballistic, Lander.guided, Lander.precision)
  heading = each(0..=180)
  listed = Set.of(footprint(lander, heading).map(patch => (patch.east, patch.south)))
  angle = F64(heading).to_radians()
  for south in -60..=60 {
    for east in -60..=60 {
      along = (F64(east) * angle.sin() - F64(south) * angle.cos()) / F64(lander.half_length)
      across = (F64(east) * angle.cos() + F64(south) * angle.sin()) / F64(lander.half_width)
      if along.hypot(across) < 0.997 { expect listed.has((east, south)) }
    }
  }
}

test "an inner oval holds the share of the weight that it's drawn for" {
  share = each(0.5, 0.9)
  patches = footprint(:ballistic, 90)
  scale = scale_holding(share)
  inside = patches.filter(it => (F64(it.east) / 50.0).hypot(F64(it.south) / 16.0) <= scale)
  expect (F64(inside.sum(it => it.weight)) / F64(patches.sum(it => it.weight))).is_near(share, 0.01)
}

// A digest of the lander's cells and weights on every heading.
fn fingerprint(lander: Lander) -> Text {
  var digest = sha256.Sha256()
  for heading in 0..=180 {
    digest.add(footprint(lander, heading).map(it => "{it.east} {it.south} {it.weight};").join(""))
  }

  codec.hex(digest.digest()[..8])
}

// Saved pins and shared links rely on these as much as on the terrain.
test fingerprint {
  :ballistic => "670eb1883f943780"
  :guided    => "66302fbf53e82618"
  :precision => "aae6480648534bcd"
}
