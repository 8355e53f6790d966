// Wraps a message for the sturdy format, so that it fills whole groups, and so that damage shows.
//
//   the message    scrambled
//   0 to 2 bytes   zeros, up to a multiple of 3 bytes
//   1 byte         how many zeros that was
//   32 bytes       the checksum, which is the SHA-256 of the message
//   8 bytes        "sturdy 1"
//   1 byte         the number of spares
//
// To scramble a message, its nth 32 bytes are XORed with the SHA-256 of the checksum followed by n,
// which counts from 0 and takes 8 bytes, lowest first. That hides nothing. But without it a message
// could spell out another capsule, and that one would pass every check once the rest was cut away.
//
// The label's "s" lies where frame.stet has its count of zeros, which is at most 2. So
// `rankcode.decode` never takes a sturdy capsule for one of its own.

must not panic

import sha256
import ./packing { bytes_per_group }
import ./reed_solomon { Spares }

const checksum_size = 32
const label = "sturdy 1"
const trailer_size = 1 + checksum_size + label.size + 1

pub fn wrap(message: [u8], spares: Spares) -> List<u8> {
  claim result == envelope_of(message, spares)

  checksum = sha256.sha256(message)
  padding = (-message.size).floor_mod(bytes_per_group)
  var envelope = scramble(message, checksum)
  envelope.grow_by(padding, 0)
  envelope.push(u8(padding))
  envelope.extend(checksum)
  envelope.extend(label)
  envelope.push(u8(spares))
  envelope
}

// Returns the message, or none if it doesn't match its checksum.
pub fn unwrap(envelope: [u8]) -> List<u8>? {
  claim (result is not none) == is_sound(envelope)
  claim if result is some(message) {
    message == message_in(envelope) and sha256.sha256_of(message) == checksum_in(envelope)
  }

  trailer_at = try Size.of(envelope.size - trailer_size)
  size = try Size.of(trailer_at - envelope[trailer_at])
  checksum = envelope[trailer_at + 1..][..checksum_size]
  message = scramble(envelope[..size], checksum)
  if sha256.sha256(message) == checksum { message } else { none }
}

// Doing this twice undoes it.
fn scramble(bytes: [u8], checksum: [u8]) -> List<u8> {
  claim result == scrambled(bytes, checksum)

  masks = List.filled_by(bytes.size.ceil_div(32), block => mask_for(checksum, block))
  List.filled_by(bytes.size, at => bytes[at] ^ masks[at / 32][at % 32])
}

fn mask_for(checksum: [u8], block: Size) -> [u8; 32] {
  claim result[..] == mask_of(checksum, block)

  sha256.sha256(checksum + u64(block).le_bytes())
}

// The *trailer* is what follows the zeros, and these say how far from the envelope's end its parts
// start. They're the claims' own numbers, so that a slip in the code's sizes can't change both.
pub const label_from_end = 8 + 1                    // The label, and the number of spares.
const checksum_from_end = 32 + label_from_end       // That's 41 bytes.
pub const trailer_from_end = 1 + checksum_from_end  // With the count of zeros, it's 42.
pub const trailer_groups = trailer_from_end / 3     // These are the 14 groups of bookkeeping.

// The layout at the top of this file.
pub spec fn envelope_of(message: [u8], spares: Spares) -> [u8] {
  claim result.size == (message.size + 2) / 3 * 3 + trailer_from_end

  checksum = sha256.sha256_of(message)
  padding: [u8] = match message.size % 3 {
    0 => [0]
    1 => [0, 0, 2]
    else => [0, 1]
  }

  scrambled(message, checksum) + padding + checksum + label.bytes + [u8(spares)]
}

// Whether an envelope's message matches its checksum.
pub spec fn is_sound(envelope: [u8]) -> Bool {
  trailer_at = envelope.size - trailer_from_end
  trailer_at >= 0
    and envelope[trailer_at] <= trailer_at
    and sha256.sha256_of(message_in(envelope)) == checksum_in(envelope)
}

pub spec fn message_in(envelope: [u8]) -> [u8] {
  trailer_at = envelope.size - trailer_from_end
  if trailer_at < 0 { return [] }
  scrambled(envelope[..max(0, trailer_at - envelope[trailer_at])], checksum_in(envelope))
}

pub spec fn checksum_in(envelope: [u8]) -> [u8] {
  if envelope.size < trailer_from_end { return [] }
  envelope[envelope.size - checksum_from_end..envelope.size - label_from_end]
}

spec fn scrambled(bytes: [u8], checksum: [u8]) -> [u8] {
  claim result.size == bytes.size

  range_list(0, bytes.size)
    .map(at => (bytes.get(at) else 0) ^ mask_of(checksum, at / 32)[at.floor_mod(32)])
}

spec fn mask_of(checksum: [u8], block: Int) -> [u8] {
  claim result.size == 32

  sha256.sha256_of(checksum + u64.wrap(block).le_bytes())
}

pub proof fn envelope_opens(message: [u8], spares: Spares) {
  spec envelope = envelope_of(message, spares)
  claim is_sound(envelope) and message_in(envelope) == message
  claim checksum_in(envelope) == sha256.sha256_of(message)
  claim envelope[envelope.size - label_from_end] == 's' and envelope[envelope.size - 1] == spares

  spec checksum = sha256.sha256_of(message)
  prove every at in 0..message.size {
    scrambled(scrambled(message, checksum), checksum)[at] == message[at]
  }
}
