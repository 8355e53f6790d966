// The sturdy format, in fixed numbers. Capsules that are already buried hold these groups, so if
// one of these tests fails, mend the code and leave the numbers alone.
//
// They were worked out apart from this package, from the comments at the top of envelope.stet,
// stripes.stet, reed_solomon.stet and field.stet. format.tests fixes the cells for each value.

import crc
import rankcode
import rankcode/group
import rankcode/sturdy
import ../helpers { cells_for, fixed_message }

const note = "Open in 2077."

const note_values: List<group.Value> = [
  0x53741c, 0x8ad183, 0x698d10, 0xba4546, 0x1b8f78, 0x84a679, 0x18d655, 0x69ce44, 0x000044,
  0x23df02, 0xe1b09c, 0xaaa62e, 0x6ace6e, 0x7e5bfc, 0xa5d004, 0x4cfdc4, 0x7536cd, 0x507d00,
  0x93677c, 0xfc9a3f, 0x757473, 0x796472, 0x043120,
]

const empty_values: List<group.Value> = [
  0xb0e300, 0x9842c4, 0x141cfc, 0xf4fb9a, 0x6f99c8, 0x2724b9, 0xe441ae, 0x939b64, 0x95a44c,
  0x781b99, 0x55b852, 0x757473, 0x796472, 0x003120,
]

fn bytes_of(cells: [u16]) -> List<u8> {
  var bytes = List<u8>()
  for index in 0..cells.size / 12 {
    :intact(value) = group.read(rankcode.group_at(cells, index)) else panic("it's newly written")
    bytes.extend(u32(value).le_bytes()[..3])
  }

  bytes
}

test "a message is written as these groups" {
  expect sturdy.encode(note, 4) == cells_for(note_values)
  expect sturdy.encode("", 0) == cells_for(empty_values)
}

test "these groups are read as that message, even if some are lost" {
  expect sturdy.decode(cells_for(empty_values)).message == ""
  var cells = cells_for(note_values)
  expect sturdy.decode(cells).message == note.bytes
  cells[12 * 4..12 * 8].fill(0)
  expect sturdy.decode(cells).message == note.bytes
}

test "a message of several stripes is written as the groups that have this checksum" {
  (size, spares, checksum) = each(
    (1000, 0, u64(0x1257_7912_2134_8556)),
    (1001, 33, u64(0xf5dc_3fc0_3b79_aa18)),
    (3000, 128, u64(0x1fb0_2570_92b6_32d1)),
  )
  message = fixed_message(size)
  cells = sturdy.encode(message, spares)
  expect crc.crc64(0, bytes_of(cells)) == checksum
  expect sturdy.decode(cells).message == message
}
