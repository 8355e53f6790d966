import random

test count {
  0   => 0
  1   => 1
  255 => 1
  256 => 2
  511 => 3
}

test "the contents follow the spares of as few stripes as will hold them" {
  spares = each(0, 1, 8, 128)
  (full, more) = each((0, 1), (1, 0), (1, 1), (2, 0), (2, 1))
  var rng = random.new(1)
  contents = rng.bytes(3 * (full * (255 - spares) + more))
  bytes = add_spares(contents, spares)
  expect count(bytes.size / 3) == full + more
  expect bytes.size == contents.size + 3 * spares * (full + more)
  expect contents_of(bytes, spares) == contents
}

test "a capsule can't have more spares than groups" { expect contents_of([1, 2, 3], 2) is none }

test "a group's bytes only reach the spares of its own stripe" {
  // These make three stripes, of which the last is a group short.
  var contents = List.filled(3 * 602, u8(0))
  index = each(0, 1, 2, 600, 601)
  contents[3 * index..3 * index + 3].fill(1)
  for at, byte in add_spares(contents, 2)[..3 * 6] {
    expect (byte != 0) == (at / 3 % 3 == index % 3)
  }
}

test "every stripe can use up its spares at once" (spares: Spares, seed: Int) {
  var rng = random.new(seed)
  stored = add_spares(rng.bytes(3 * rng.between(1, 400)), spares)
  groups = stored.size / 3
  var bytes = copy stored, is_lost = List.filled(groups, false)
  var left = List.filled(count(groups), Int(spares)), order = List.filled_by(groups, index => index)
  rng.shuffle(edit order)
  for index in order {
    cost = min(1 + rng.below(2), left[index % left.size])
    if cost == 0 { continue }
    left[index % left.size] -= cost
    is_lost[index] = cost == 1
    bytes[3 * index..3 * index + 3].copy_from(rng.bytes(3))
  }

  expect repair(bytes, is_lost, spares) == stored
  expect repair_last_byte(bytes, is_lost, spares) == stored.last()
}

test "one stripe that has lost too much can't borrow another's spares" {
  bytes = add_spares(List.filled(3 * 300, u8(7)), 2)
  is_lost = List.filled_by(304, index => index is 0 | 2 | 4)
  expect repair(bytes, is_lost, 2) is none
  expect repair_last_byte(bytes, is_lost, 2) == 7
}
