// The plain versions, which take one group at a time. They say what the fast ones have to do, and
// no program runs them.

part of rankcode

fn plain_encode(message: [u8]) -> List<u16> {
  claim frame.wrap(message) returns _ and stores(result, frame.wrap(message))

  bytes = frame.wrap(message)
  var cells = List<u16>()
  cells.reserve(bytes.size / bytes_per_group * group.size)
  for index in 0..bytes.size / bytes_per_group {
    invariant cells.size == index * group.size

    // Each group so far stores its own three bytes.
    invariant stores_first(cells, bytes, index)

    cells.extend(group.write(value_at(bytes, index)))
  }

  cells
}

fn plain_decode(cells: [u16]) -> Decoded fails Damaged {
  claim never panics
  claim (fails :partial_group) == (cells.size % 12 != 0)
  claim if fails :unreadable_group(index) { is_first_lost(cells, 0, index) }
  claim (fails :bad_checksum) == (is_readable(cells) and not frame.is_sound(bytes_in(cells)))
  claim succeeds == (is_readable(cells) and frame.is_sound(bytes_in(cells)))

  // A message is only returned if it matches the checksum that was read with it.
  claim if succeeds { frame.holds(bytes_in(cells), result.message) }
  claim if succeeds {
    result.corrected_groups == corrected_in(cells, 0, cells.size / 12)
  }

  if cells.size % group.size != 0 { fail :partial_group }

  var bytes = List<u8>(), corrected_groups = 0
  bytes.reserve(cells.size / group.size * bytes_per_group)
  for index in 0..cells.size / group.size {
    invariant bytes.size == index * bytes_per_group and 0 <= corrected_groups <= index
    invariant are_readable(cells, 0, index) and corrected_groups == corrected_in(cells, 0, index)
    invariant every at in 0..bytes.size { bytes[at] == byte_in(cells, at) }

    value = match group.read(group_at(cells, index)) {
      :intact(value) => value
      :corrected(value) => {
        corrected_groups += 1
        value
      }
      :unreadable => fail :unreadable_group(index)
    }

    bytes.extend([u8(value % 256), u8(value / 256 % 256), u8(value / 65_536)])
  }

  prove bytes == bytes_in(cells)
  bytes.truncate(frame.message_size(bytes) else fail :bad_checksum)
  Decoded { message: bytes, corrected_groups }
}

// Whether these are the cells that are written for a frame's bytes.
spec fn stores(cells: [u16], bytes: [u8]) -> Bool {
  cells.size == bytes.size / 3 * 12 and stores_first(cells, bytes, bytes.size / 3)
}

spec fn stores_first(cells: [u16], bytes: [u8], groups: Int) -> Bool {
  every index in 0..groups {
    group.charges_at(cells, index) == group.write(frame.number_at(bytes, index))
  }
}

spec fn reading_at(cells: [u16], index: Int) -> group.Reading {
  group.read(group.charges_at(cells, index))
}

spec fn are_readable(cells: [u16], start: Int, end: Int) -> Bool {
  every index in start..end { reading_at(cells, index) is not :unreadable }
}

spec fn is_readable(cells: [u16]) -> Bool {
  cells.size % 12 == 0 and are_readable(cells, 0, cells.size / 12)
}

// Whether this is the first group from `start` on that can't be read.
spec fn is_first_lost(cells: [u16], start: Int, index: Int) -> Bool {
  start <= index < cells.size / 12
    and reading_at(cells, index) is :unreadable
    and are_readable(cells, start, index)
}

spec fn corrected_in(cells: [u16], start: Int, end: Int) -> Int {
  range_list(start, end).count(index => reading_at(cells, index) is :corrected(_))
}

// It's 0 for a group that can't be read.
spec fn value_in(cells: [u16], index: Int) -> Int {
  match reading_at(cells, index) {
    :intact(value) | :corrected(value) => value
    :unreadable => 0
  }
}

spec fn byte_in(cells: [u16], at: Int) -> u8 {
  value = value_in(cells, at / 3)
  u8.wrap(if at % 3 == 0 { value } else if at % 3 == 1 { value / 256 } else { value / 65_536 })
}

// The frame that readable cells spell, once each group has been corrected.
spec fn bytes_in(cells: [u16]) -> [u8] {
  range_list(0, cells.size / 12 * 3).map(at => byte_in(cells, at))
}

// The whole promise: if at most one pair of cells in each group is swapped or tied, then however
// far they've drained, decoding succeeds and gives the message that was written. It carries over
// to `encode` and `decode` by their `same as` claims, which are only tested so far.
pub proof fn message_survives(message: [u8], readings: [u16]) {
  require readings.size == plain_encode(message).size
  require every index in 0..readings.size / group.size {
    group.has_one_swap_at_most(group_at(plain_encode(message), index), group_at(readings, index))
  }

  claim plain_decode(readings).message == message

  spec bytes = frame.wrap(message)
  prove every index in 0..readings.size / 12 {
    group.read(group_at(readings, index)) is not :unreadable
      and value_in(readings, index) == value_at(bytes, index)
  } by {
    group.one_swap_is_corrected(value_at(bytes, index), group_at(readings, index))
  }

  prove every at in 0..bytes.size { byte_in(readings, at) == bytes[at] } by {
    prove value_in(readings, at / 3) == value_at(bytes, at / 3)
  }

  prove bytes_in(readings) == bytes
}
