test "a leap lands where a job's draws do" (seed: Int) {
  var rng = random.new(seed)
  landing = leap(leaps, state_of(rng))
  for _ in 0..draws_per_job { _ = rng.next() }
  expect state_of(rng) == landing
}

test "the rates are one generator's, in order, wherever they end" {
  count = each(0, 1, 31, 32, 33, cells_per_job, 2 * cells_per_job + 45)
  var rng = random.new(-7)
  (cells, _) = seal(List.filled(count, u16(1)), -7, 0.5)
  for pair in cells.map(cell => sealed.rate(cell)).chunks(2) {
    (first, second) = rng.normal32_pair()
    expect pair == [(0.5 * first).exp(), (0.5 * second).exp()][..pair.size]
  }
}

// The second word of a state whose next draw is this, which undoes xoshiro256**'s scrambler.
fn word_for(draw: u64) -> u64 {
  (draw *% 0x8e38_e38e_38e3_8e39).rotate_right(7) *% 0xcccc_cccc_cccc_cccd
}

// No seed is likely to reach the farthest normal numbers. They come from a draw that has one half
// at an end of its range, while the other half picks an angle.
test "the farthest draws give rates that fit a cell, at the widest spread" {
  var farthest = F32(0)
  for end in [u64(0), u64(0xffff_ffff)] {
    for step in 0..256 {
      angle = u64(step) << 24
      for draw in [(end << 32) | angle, (angle << 32) | end] {
        var rng = rng_in([1, word_for(draw), 0, 0])
        expect rng.next() == draw
        for rate in rates_from([word_for(draw); lanes], 1.0)[..2] {
          expect sealed.rate(sealed.cell(0, rate)) == rate
          farthest = max(farthest, rate.ln().abs())
        }
      }
    }
  }

  // The lower limit shows that these draws really are the far ones.
  expect 5.7 < farthest <= 5.8
}
