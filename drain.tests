import random

test "the bracket holds the rule's fraction, with room for rounding the charge" (seed: Int) {
  var rng = random.new(seed)
  deviation = (-12.0 * rng.float() + 2.0).exp()
  half_lives = F32((-12.0 * rng.float() + 4.5).exp())
  bracket = Bracket.of(deviation, F64(half_lives)) else return
  for step in -100..=100 {
    rate = F32(1.0 + 0.999 * deviation * F64(step) / 100.0)
    if rate <= 0.0 or (F64(rate) - 1.0).abs() > deviation { continue }
    fraction = F64((-half_lives * rate).exp2())
    expect F64(bracket.lower_end(rate)) <= fraction
    expect fraction * (1.0 + rounding_error) < F64(bracket.lower_end(rate) + bracket.width)
  }
}

test "the default leak has a bracket for a century, and a wide spread has none" {
  for decade in 0..=10 { expect Bracket.of(0.06, F64(decade)) is not none }
  expect Bracket.of(1.0, 1.0) is none
}
