// Wraps a message for the sturdy format, so that it fills whole groups, and so that damage shows.
//
//   the message    scrambled
//   0 to 2 bytes   zeros, up to a multiple of 3 bytes
//   1 byte         how many zeros that was
//   32 bytes       the checksum, which is the SHA-256 of the message
//   8 bytes        "sturdy 1"
//   1 byte         the number of spares
//
// To scramble a message, its nth 32 bytes are XORed with the SHA-256 of the checksum followed by n,
// which counts from 0 and takes 8 bytes, lowest first. That hides nothing. But without it a message
// could spell out another capsule, and that one would pass every check once the rest was cut away.
//
// The label's "s" lies where frame.stet has its count of zeros, which is at most 2. So
// `rankcode.decode` never takes a sturdy capsule for one of its own.

must not panic

import sha256
import ./frame { bytes_per_group }
import ./reed_solomon { Spares }

const checksum_size = 32
const label = "sturdy 1"
const trailer_size = 1 + checksum_size + label.size + 1

pub fn wrap(message: [u8], spares: Spares) -> List<u8> {
  checksum = sha256.sha256(message)
  padding = (-message.size).floor_mod(bytes_per_group)
  var envelope = scramble(message, checksum)
  envelope.grow_by(padding, 0)
  envelope.push(u8(padding))
  envelope.extend(checksum)
  envelope.extend(label)
  envelope.push(u8(spares))
  envelope
}

// Returns the message, or none if it doesn't match its checksum.
pub fn unwrap(envelope: [u8]) -> List<u8>? {
  trailer_at = try Size.of(envelope.size - trailer_size)
  size = try Size.of(trailer_at - envelope[trailer_at])
  checksum = envelope[trailer_at + 1..][..checksum_size]
  message = scramble(envelope[..size], checksum)
  if sha256.sha256(message) == checksum { message } else { none }
}

// Doing this twice undoes it.
fn scramble(bytes: [u8], checksum: [u8]) -> List<u8> {
  masks = List.filled_by(bytes.size.ceil_div(32), block => mask_for(checksum, block))
  List.filled_by(bytes.size, at => bytes[at] ^ masks[at / 32][at % 32])
}

fn mask_for(checksum: [u8], block: Size) -> [u8; 32] {
  sha256.sha256(checksum + u64(block).le_bytes())
}
