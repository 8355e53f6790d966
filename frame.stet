// Wraps a message for the basic format, so that it fills whole groups, and so that damage shows.
//
//   the message
//   0 to 2 bytes   zeros, up to a multiple of 3 bytes
//   1 byte         how many zeros that was
//   8 bytes        the CRC-64 (as in xz) of all the above, lowest byte first
//
// The checksum covers the count, so it never covers nothing. That matters since cells that have
// drained flat read as zeros, and the CRC of nothing is 0. So is that of about 4 GiB of zeros,
// which is why `decode` also looks at the cells behind a checksum of 0.

import crc
import ./packing { bytes_per_group }

const checksum_size = 8
const trailer_size = 1 + checksum_size
pub const trailer_groups = trailer_size / bytes_per_group

// Builds a whole frame, for plain.stet and the tests. `encode` calls `ending`, which copies less.
pub fn plain_frame(message: [u8]) -> List<u8> {
  claim result.size % bytes_per_group == 0 and holds(result, message)
  claim result == frame_of(message)

  padding = (-message.size).floor_mod(bytes_per_group)
  var frame = List<u8>()
  frame.reserve(message.size + padding + trailer_size)
  frame.extend(message)
  frame.grow_by(padding, 0)
  frame.push(u8(padding))
  frame.put_le64(crc.crc64(0, frame))
  frame
}

// Returns a message's frame without its first `start` bytes, which are the message's own.
pub fn ending(message: [u8], start: Size) -> List<u8> {
  require start <= message.size
  claim result == frame_of(message)[start..]

  padding = (-message.size).floor_mod(bytes_per_group)
  var rest = List<u8>()
  rest.reserve(message.size - start + padding + trailer_size)
  rest.extend(message[start..])
  rest.grow_by(padding, 0)
  rest.push(u8(padding))
  rest.put_le64(crc.crc64(crc.crc64(0, message[..start]), rest))
  rest
}

// Returns the size of the message at the start of a frame, or none if the frame is damaged.
pub fn message_size(frame: [u8]) -> Size? {
  claim (result is not none) == is_sound(frame)
  claim if result is some(size) { size <= frame.size and holds(frame, frame[..size]) }

  if frame.size < trailer_size { return none }
  checksum_at = frame.size - checksum_size
  if frame.load_le64(checksum_at) != crc.crc64(0, frame[..checksum_at]) { return none }

  padding = frame[checksum_at - 1]
  if padding >= bytes_per_group { return none }
  Size.of(frame.size - trailer_size - padding)
}

pub fn has_zero_checksum(frame: [u8]) -> Bool {
  frame.last_items(checksum_size).all(byte => byte == 0)
}

// The layout at the top of this file.
pub spec fn frame_of(message: [u8]) -> [u8] {
  claim result.size % 3 == 0 and holds(result, message)

  body = message + match message.size % 3 {
    0 => [0]
    1 => [0, 0, 2]
    else => [0, 1]
  }

  body + crc.crc64_of(0, body).le_bytes()
}

// Whether a frame matches its checksum, and has a possible amount of padding.
pub spec fn is_sound(frame: [u8]) -> Bool {
  frame.size >= 9
    and frame[frame.size - 8..] == crc.crc64_of(0, frame[..frame.size - 8]).le_bytes()
    and frame[frame.size - 9] <= min(2, frame.size - 9)
}

// Whether a frame is sound, and this is its message.
pub spec fn holds(frame: [u8], message: [u8]) -> Bool {
  is_sound(frame) and message == frame[..frame.size - 9 - frame[frame.size - 9]]
}
