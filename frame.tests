fn with_checksum(bytes: [u8]) -> List<u8> { concat([bytes, crc.crc64(0, bytes).le_bytes()]) }

test "the layout, at each amount of padding" {
  expect plain_frame("") == with_checksum([0])
  expect plain_frame("a") == with_checksum(['a', 0, 0, 2])
  expect plain_frame("ab") == with_checksum(['a', 'b', 0, 1])
  expect plain_frame("abc") == with_checksum(['a', 'b', 'c', 0])
}

test "a frame fills whole groups, and gives back its message" (message: List<u8>) {
  frame = plain_frame(message)
  expect frame.size % 3 == 0
  expect message_size(frame) == message.size
  expect frame.starts_with(message)
}

test "any flipped bit shows" {
  var frame = plain_frame("Open in 2077.")
  frame[each(0..frame.size)] ^= u8(1) << each(0..8)
  expect message_size(frame) is none
}

test "a frame that's cut short is refused" {
  frame = plain_frame("Open in 2077.")
  for size in 0..frame.size { expect message_size(frame[..size]) is none }
}

test "a short run of zeros isn't a frame" {
  for size in 0..300 { expect message_size(List.filled(size, u8(0))) is none }
}

// This is why `decode` doesn't leave flat cells to the checksum.
test "a long enough run of zeros would be a frame" {
  xz = crc.Crc64.of(0xc96c_5795_d787_0f42)
  size = 4_294_803_457
  var checksum = u64(0)
  for bit in reverse 0..32 {
    checksum = xz.combine(checksum, checksum, size >> (bit + 1))
    if (size >> bit) & 1 == 1 { checksum = crc.crc64(checksum, [0]) }
  }

  expect checksum == 0 and (size + checksum_size) % bytes_per_group == 0
}

test "impossible padding is refused, even under a right checksum" {
  expect message_size(with_checksum([1])) is none
  expect message_size(with_checksum([0, 0, 0, 3])) is none
}

test "a frame can be started anywhere in its message" (message: List<u8>) {
  for start in 0..=message.size {
    expect ending(message, start) == plain_frame(message)[start..]
  }
}
