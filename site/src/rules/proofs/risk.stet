part of risk

spec fn per_mille(part: Int, whole: Int) -> Int {
  opaque

  claim if whole > 0 and part == 0 { result == 0 }
  claim if whole > 0 and part == whole { result == 1000 }

  if whole > 0 { (1000 * part).ceil_div(whole) } else { 0 }
}

proof fn classes_add_up(under: [Touchdown]) {
  claim under.size
    == under.count(it => it.ground == :steep)
      + under.count(it => it.ground == :crater)
      + under.count(it => it.ground == :boulders)
      + under.count(it => it.ground == :slope)
      + under.count(it => it.ground == :unsurveyed)
      + under.count(it => it.ground == :safe)
  claim weight_before(under, :steep) == 0
  claim weight_before(under, :crater) == weight_on(under, :steep)
  claim weight_before(under, :boulders) == weight_before(under, :crater) + weight_on(under, :crater)
  claim weight_before(under, :slope)
    == weight_before(under, :boulders) + weight_on(under, :boulders)
  claim weight_before(under, :unsurveyed) == weight_before(under, :slope) + weight_on(under, :slope)
  claim weight_before(under, :safe)
    == weight_before(under, :unsurveyed) + weight_on(under, :unsurveyed)
  claim total_weight(under) == weight_before(under, :safe) + weight_on(under, :safe)
}
