import random
import ./helpers { cells_for }

// Checks each lane against the reader of one group, and returns how many were intact.
fn expect_same_reading(charges: [u16]) -> Int {
  var out = [u8(0); bytes]
  worn = read(charges, edit out)
  for k in 0..groups {
    var one = [u16(0); 12]
    one.copy_from(charges.chunk(k, 12))
    if (worn >> k) & 1 == 1 {
      expect group.read(one) is not :intact(_)
    } else {
      value = Int(out[3 * k]) + 256 * Int(out[3 * k + 1]) + 65_536 * Int(out[3 * k + 2])
      expect group.read(one) == :intact(value)
    }
  }

  groups - Int(worn.count_ones())
}

test "a block reads what was written in each lane" (values: [group.Value; groups]) {
  expect expect_same_reading(cells_for(values)) == groups
}

test "a block is written as it is one group at a time" (values: [group.Value; groups]) {
  var charges = [u16(0); cells]
  write(values.flat_map(value => copy u32(value).le_bytes()[..3]), edit charges)
  for k, value in values { expect charges.chunk(k, 12) == group.write(value) }
}

// One order in 24 has a sum of 0, and one in six of those counts past 24 bits.
test "any charges read as they do one group at a time" (seed: Int) {
  var rng = random.new(seed)
  for limit in [2, 12, 100, 65_536] {
    _ = expect_same_reading(List.filled_by(cells, _ => u16(rng.below(limit))))
  }
}
