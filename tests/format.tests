// The stored format, in fixed numbers. Capsules that are already buried hold these cells, so if one
// of these tests fails, mend the code and leave the numbers alone.
//
// The written cells were worked out apart from this package, from the comments at the top of
// group.stet and frame.stet.

import crc
import rankcode { Decoded }
import rankcode/group
import ../helpers { checksum_of, fixed_message, words }

const note = "Open in 2077."

const note_cells: List<u16> = [
  30_720, 6442, 12_583, 38_400, 15_729, 8053, 19_661, 5154, 24_576, 48_000, 60_000, 10_066,
  5154, 48_000, 8053, 19_661, 10_066, 38_400, 15_729, 60_000, 30_720, 24_576, 6442, 12_583,
  8053, 38_400, 48_000, 5154, 24_576, 19_661, 12_583, 15_729, 10_066, 30_720, 60_000, 6442,
  24_576, 5154, 38_400, 15_729, 30_720, 10_066, 19_661, 48_000, 12_583, 60_000, 6442, 8053,
  48_000, 30_720, 60_000, 15_729, 24_576, 38_400, 19_661, 12_583, 10_066, 8053, 6442, 5154,
  60_000, 38_400, 10_066, 24_576, 6442, 5154, 15_729, 19_661, 48_000, 12_583, 8053, 30_720,
  30_720, 15_729, 5154, 19_661, 10_066, 38_400, 12_583, 48_000, 60_000, 6442, 8053, 24_576,
  5154, 48_000, 38_400, 8053, 10_066, 24_576, 30_720, 6442, 15_729, 12_583, 60_000, 19_661,
]

const empty_cells: List<u16> = [
  10_066, 48_000, 24_576, 60_000, 38_400, 5154, 12_583, 6442, 30_720, 15_729, 19_661, 8053,
  15_729, 38_400, 30_720, 60_000, 48_000, 6442, 10_066, 19_661, 8053, 5154, 24_576, 12_583,
  60_000, 24_576, 19_661, 30_720, 8053, 15_729, 5154, 48_000, 12_583, 38_400, 10_066, 6442,
]

test "the twelve levels" {
  expect group.write(0)
    == [60_000, 48_000, 38_400, 30_720, 24_576, 19_661, 15_729, 12_583, 10_066, 8053, 6442, 5154]
}

test "a message is written as these cells" {
  expect rankcode.encode(note) == note_cells
  expect rankcode.encode("") == empty_cells
}

test "these cells are read as that message" {
  expect rankcode.decode(note_cells) == Decoded { message: note, corrected_groups: 0 }
  expect rankcode.decode(empty_cells) == Decoded { message: "", corrected_groups: 0 }
}

// These are the note's cells after 106 years of the default leak, with swaps and ties.
test "a worn capsule is still read" {
  readings: List<u16> = [
    19, 5, 8, 22, 10, 5, 12, 3, 15, 28, 32, 8, 3, 33, 6, 13, 7, 28, 10, 33, 20, 16, 4, 8, 5, 26, 34,
    3, 17, 12, 8, 11, 6, 18, 37, 4, 17, 3, 24, 10, 20, 6, 14, 31, 8, 41, 5, 5, 36, 23, 36, 10, 14,
    25, 11, 9, 6, 6, 4, 4, 38, 24, 6, 15, 5, 3, 10, 13, 29, 7, 6, 21, 17, 9, 3, 13, 7, 26, 9, 30,
    42, 5, 6, 14, 3, 30, 26, 5, 7, 16, 19, 4, 10, 8, 34, 11,
  ]
  expect rankcode.decode(readings) == Decoded { message: note, corrected_groups: 4 }
}

// The short messages don't fill a block of 32 groups, and the second of these takes several jobs.
test "a long message is written as the cells that have this checksum" {
  (size, checksum) = each((1000, u64(0x59cd_cfac_87d3_7197)), (10_001, u64(0xe900_e745_d2c5_4a56)))
  message = fixed_message(size)
  cells = rankcode.encode(message)
  expect checksum_of(cells) == checksum
  expect rankcode.decode(cells).message == message
}

// The frame doesn't hold the message's size, and a CRC has blind spots. In these examples the
// readings are exactly those of another message, so no reader of this format could tell them apart.

test "three groups that go flat in their places can pass for zeros" {
  // These nine bytes are the CRC's own polynomial, so they add nothing to it.
  var cells = rankcode.encode(concat(["abc", [128, 66, 15, 135, 215, 149, 87, 108, 201], "def"]))
  other = concat(["abc", [u8(0); 9], "def"])
  var other_cells = rankcode.encode(other)
  cells[12..48].fill(0)
  other_cells[12..48].fill(0)
  expect cells == other_cells
  expect rankcode.decode(cells) == Decoded { message: other, corrected_groups: 0 }
}

test "after eight bytes of 255 and some zeros, a lost or repeated group can go unnoticed" {
  message = words([-1, 0, -1, 42, 7])
  cells = rankcode.encode(message)
  expect cells[..36] + cells[48..] == rankcode.encode(message[..9] + message[12..])
  expect cells[..48] + cells[36..] == rankcode.encode(message[..12] + message[9..])
  expect cells[..96] == rankcode.encode(message[..15])
}

fn record(text: Str) -> List<u8> { concat([text, crc.crc64(0, text).le_bytes()]) }

test "records that each end in their own CRC-64 can trade places unnoticed" {
  (first, second) = (record("pear"), record("bees"))
  cells = rankcode.encode(first + second)
  expect cells[48..96] + cells[..48] + cells[96..] == rankcode.encode(second + first)
}
