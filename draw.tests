test "a leap lands where a job's draws do" (seed: Int) {
  var rng = random.new(seed)
  landing = leap(leaps, state_of(rng))
  for _ in 0..draws_per_job { _ = rng.next() }
  expect state_of(rng) == landing
}

test "the rates are one generator's, in order, wherever they end" {
  count = each(0, 1, 31, 32, 33, cells_per_job, 2 * cells_per_job + 45)
  var rng = random.new(-7)
  (cells, _) = seal(List.filled(count, u16(1)), -7, 0.5)
  for pair in cells.map(cell => sealed.rate(cell)).chunks(2) {
    (first, second) = rng.normal32_pair()
    expect pair == [(0.5 * first).exp(), (0.5 * second).exp()][..pair.size]
  }
}
