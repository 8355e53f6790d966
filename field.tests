// Long multiplication without carries, and then long division for the remainder.
fn long_product(a: Int, b: Int) -> Int {
  var product = 0
  for bit in 0..8 {
    if (b >> bit) & 1 == 1 { product ^= a << bit }
  }

  for bit in reverse 8..15 {
    if (product >> bit) & 1 == 1 { product ^= 0b1_0001_1101 << (bit - 8) }
  }

  product
}

test "every product is what long multiplication gives" {
  for a in 0..256 {
    for b in 0..256 { expect times(u8(a), u8(b)) == long_product(a, b) }
  }
}

test "every byte but 0 has an inverse" {
  expect inverse(0) is none
  for a in 1..256 { expect inverse(u8(a)).map(b => times(u8(a), b)) == 1 }
}

test "the powers of two are all different, and go on in both directions" {
  expect power_of_two(0) == 1
  expect Set.of(List.filled_by(period, exponent => power_of_two(exponent))).size == 255
  for exponent in -300..300 {
    expect power_of_two(exponent + 1) == times(2, power_of_two(exponent))
  }
}
