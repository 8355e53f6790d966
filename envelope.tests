import codec

test "unwrapping undoes wrapping" (message: List<u8>, spares: Spares) {
  expect unwrap(wrap(message, spares)) == message
}

test "an envelope has a group for each 3 bytes, and 14 more" {
  expect ["", "a", "ab", "abc", "abcd"].map(text => wrap(text, 0).size) == [42, 45, 45, 45, 48]
}

test "it ends with the padding, the message's SHA-256, the label and the spares" {
  envelope = wrap("a", 8)
  expect envelope[1..4] == [0, 0, 2]
  expect codec.hex(envelope[4..36])
    == "ca978112ca1bbdcafac231b39a23dc4da786eff8147c4e72b9807785afee48bb"
  expect envelope[36..] == concat(["sturdy 1", [8]])
}

test "a change to any bit of the message, the count or the checksum is noticed" {
  envelope = wrap("We hope that the bees and the pear tree are well", 0)  // It needs no padding.
  bit = each(0..8)
  for at in 0..envelope.size - 9 {
    var changed = copy envelope
    changed[at] ^= u8(1) << bit
    expect unwrap(changed) is none
  }
}

test "an envelope that holds another doesn't show it" {
  inner = wrap("pears", 0)
  outer = wrap(inner, 0)
  for end in 0..outer.size { expect unwrap(outer[..end]) is none }
}

test "no two blocks of zeros are scrambled alike" {
  envelope = wrap(List.filled(32 * 300, u8(0)), 0)
  expect Set.of(List.filled_by(300, block => copy envelope.chunk(block, 32))).size == 300
}

test "any bytes can be tried" (bytes: List<u8>, zeros: u8) {
  expect unwrap(List.filled(zeros, u8(0)) + bytes) is none
}
