test "a cell gives back its level, and any rate that can be drawn" (rank: u8, normal: i16) {
  charge = levels[rank % 12]
  drawn = (5.8 * F32(normal) / 32_767.0).exp()
  expect rate(cell(charge, drawn)) == drawn
  expect level(cell(charge, drawn)) == charge
}

test "a charge is only taken for a level if its cell gives it back" {
  for charge in 0..65_536 {
    expect is_level(u16(charge)) == (level(cell(u16(charge), 1.0)) == charge)
  }

  expect levels.all(charge => is_level(charge))
}
