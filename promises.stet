// What `encode` and `decode` promise between them, and the terms that their own claims use.

part of rankcode

// If at most one pair of cells in each group is swapped or tied, then however far they've drained,
// decoding succeeds and gives the message that was written.
pub proof fn message_survives(message: [u8], readings: [u16]) {
  require group.is_lightly_worn(encode(message), readings)
  claim decode(readings).message == message

  // It counts just the groups in which two cells now rank the other way round.
  claim decode(readings).corrected_groups == swapped_groups(encode(message), readings)

  spec bytes = frame.frame_of(message)
  prove every index in 0..readings.size / 12 {
    reading_at(readings, index) is not :unreadable
      and value_in(readings, index) == number_at(bytes, index)
      and (reading_at(readings, index) is :corrected(_))
        == is_swapped(encode(message), readings, index)
  } by {
    group.one_swap_is_corrected(number_at(bytes, index), group_at(readings, index))
    group.reading_is_exact(number_at(bytes, index), group_at(readings, index))
  }

  swaps_are_counted(encode(message), readings, readings.size / 12)
  bytes_are_spelled(readings, bytes)
  prove every index in 0..readings.size / 12 { not group.is_faded(group_at(readings, index)) } by {
    group.one_swap_is_not_faded(number_at(bytes, index), group_at(readings, index))
  }
}

// Cells that are fresh from `encode` need no correction.
pub proof fn decoding_undoes_encoding(message: [u8]) {
  claim decode(encode(message)).message == message
  claim decode(encode(message)).corrected_groups == 0

  spec (cells, bytes) = (encode(message), frame.frame_of(message))
  prove every index in 0..cells.size / 12 {
    reading_at(cells, index) == :intact(number_at(bytes, index))
  } by {
    group.draining_keeps_the_value(number_at(bytes, index), group_at(cells, index))
  }

  bytes_are_spelled(cells, bytes)
  prove every index in 0..cells.size / 12 { not group.is_faded(group_at(cells, index)) } by {
    prove group.is_in_order_but(group_at(cells, index), group_at(cells, index), 0, 1)
    group.one_swap_is_not_faded(number_at(bytes, index), group_at(cells, index))
  }
}

// A capsule that has drained flat is refused, whatever its size.
pub proof fn flat_is_refused(readings: [u16]) {
  require readings.size % group.size == 0, has_drained_flat(readings)
  claim decode(readings) fails :bad_checksum

  flat_is_readable(readings)
  if readings.size >= 36 { lost_checksum_is_refused(readings) }
}

// The last three groups hold the checksum. Once they've drained flat there's nothing to check a
// message against, so none is returned, whatever the other groups read.
pub proof fn lost_checksum_is_refused(readings: [u16]) {
  require readings.size >= 36, has_drained_flat(readings[readings.size - 36..])
  claim decode(readings) fails

  if readings.size % 12 == 0 {
    spec groups = readings.size / 12
    prove every index in groups - 3..groups { reading_at(readings, index) == :intact(0) } by {
      // Each of these groups is flat, which is the order of the value 0.
      group.flat_reads_as_zero(group.charges_at(readings, index))
    }

    // So the checksum is 0, and was read from groups that have faded.
    prove has_blank_checksum(readings)
  }
}

// The third group from the end starts with the frame's count of zeros, which is at most 2.
internal proof fn bad_padding_is_refused(readings: [u16]) {
  require group.read(group.charges_at(readings, readings.size / 12 - 3)) is :intact(value)
      | :corrected(value)
    and value % 256 > 2
  claim decode(readings) fails
}

// The group that `decode` blames is the first that no single swap explains, whatever was written.
pub proof fn blame_is_exact(readings: [u16], index: Size) {
  require readings.size % group.size == 0, index < readings.size / group.size
  claim (decode(readings) fails :unreadable_group(blamed) and blamed == index)
    == (not is_explained(readings, index)
      and every earlier in 0..index { is_explained(readings, earlier) })

  prove every at in 0..readings.size / 12 {
    is_explained(readings, at) == (reading_at(readings, at) is not :unreadable)
  } by {
    explained_is_readable(readings, at)
  }
}

// Whether a group's cells rank as those of some value do, with one swap or none.
pub spec fn is_explained(readings: [u16], index: Int) -> Bool {
  any value: group.Value {
    group.has_no_swap(group.write(value), group.charges_at(readings, index))
      or group.has_one_swap(group.write(value), group.charges_at(readings, index))
  }
}

// The sturdy format's claims use the next two terms too. They're here since callers' proofs name
// them.

// Whether every group is flat, including a last one that's cut short.
pub spec fn has_drained_flat(readings: [u16]) -> Bool {
  // This lets a proof go cell by cell.
  claim result == every at in 0..readings.size { readings[at] == readings[at / 12 * 12] }

  every index in 0..readings.size.ceil_div(12) {
    group.is_flat(readings[12 * index..min(12 * index + 12, readings.size)])
  }
}

pub spec fn is_swapped(written: [u16], readings: [u16], index: Int) -> Bool {
  group.has_one_swap(group.charges_at(written, index), group.charges_at(readings, index))
}

pub spec fn swapped_groups(written: [u16], readings: [u16]) -> Int {
  range_list(0, readings.size / 12).count(index => is_swapped(written, readings, index))
}

spec fn reading_at(cells: [u16], index: Int) -> group.Reading {
  group.read(group.charges_at(cells, index))
}

spec fn are_readable(cells: [u16], start: Int, end: Int) -> Bool {
  every index in start..end { reading_at(cells, index) is not :unreadable }
}

spec fn is_readable(cells: [u16]) -> Bool {
  cells.size % 12 == 0 and are_readable(cells, 0, cells.size / 12)
}

// Whether this is the first group from `start` on that can't be read.
spec fn is_first_lost(cells: [u16], start: Int, index: Int) -> Bool {
  start <= index < cells.size / 12
    and reading_at(cells, index) is :unreadable
    and are_readable(cells, start, index)
}

spec fn corrected_in(cells: [u16], start: Int, end: Int) -> Int {
  range_list(start, end).count(index => reading_at(cells, index) is :corrected(_))
}

// It's 0 for a group that can't be read.
spec fn value_in(cells: [u16], index: Int) -> Int {
  match reading_at(cells, index) {
    :intact(value) | :corrected(value) => value
    :unreadable => 0
  }
}

spec fn byte_in(cells: [u16], at: Int) -> u8 {
  value = value_in(cells, at / 3)
  u8.wrap(if at % 3 == 0 { value } else if at % 3 == 1 { value / 256 } else { value / 65_536 })
}

// Whether readable cells spell a sound frame, with a checksum that hasn't just drained away.
spec fn checks_out(cells: [u16]) -> Bool {
  frame.is_sound(frame_in(cells)) and not has_blank_checksum(cells)
}

// Whether the checksum reads as 0, from groups that have lost their order.
spec fn has_blank_checksum(cells: [u16]) -> Bool {
  ends_faded(cells)
    and every at in cells.size / 12 * 3 - 8..cells.size / 12 * 3 { byte_in(cells, at) == 0 }
}

spec fn ends_faded(cells: [u16]) -> Bool {
  any index in cells.size / 12 - 3..cells.size / 12 {
    group.is_faded(group.charges_at(cells, index))
  }
}

// The frame that readable cells spell, once each group has been corrected.
spec fn frame_in(cells: [u16]) -> [u8] {
  range_list(0, cells.size / 12 * 3).map(at => byte_in(cells, at))
}
