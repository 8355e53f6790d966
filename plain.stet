// The plain versions, which take one group at a time. They say what the fast ones have to do, and
// no program runs them.

part of rankcode

fn plain_encode(message: [u8]) -> List<u16> {
  claim stores(result, frame.frame_of(message))

  bytes = frame.plain_frame(message)
  var cells = List<u16>()
  cells.reserve(bytes.size / bytes_per_group * group.size)
  for index in 0..bytes.size / bytes_per_group {
    invariant cells.size == index * group.size

    // Each group so far stores its own three bytes.
    invariant stores_first(cells, bytes, index)

    cells.extend(group.write(value_at(bytes, index)))
  }

  cells
}

fn plain_decode(cells: [u16]) -> Decoded fails Damaged {
  claim never panics
  claim (fails :partial_group) == (cells.size % 12 != 0)
  claim if fails :unreadable_group(index) { is_first_lost(cells, 0, index) }
  claim (fails :bad_checksum) == (is_readable(cells) and not checks_out(cells))
  claim succeeds == (is_readable(cells) and checks_out(cells))

  // A message is only returned if it matches the checksum that was read with it.
  claim if succeeds { frame.holds(frame_in(cells), result.message) }
  claim if succeeds {
    result.corrected_groups == corrected_in(cells, 0, cells.size / 12)
  }

  if cells.size % group.size != 0 { fail :partial_group }

  var bytes = List<u8>(), corrected_groups = 0
  bytes.reserve(cells.size / group.size * bytes_per_group)
  for index in 0..cells.size / group.size {
    invariant bytes.size == index * bytes_per_group and 0 <= corrected_groups <= index
    invariant every at in 0..bytes.size { bytes[at] == byte_in(cells, at) }

    // No group so far is lost, so the first that is gets the blame.
    invariant are_readable(cells, 0, index) and corrected_groups == corrected_in(cells, 0, index)

    value = match group.read(group_at(cells, index)) {
      :intact(value) => value
      :corrected(value) => {
        corrected_groups += 1
        value
      }
      :unreadable => fail :unreadable_group(index)
    }

    bytes.extend([u8(value % 256), u8(value / 256 % 256), u8(value / 65_536)])
  }

  prove bytes == frame_in(cells)
  size = frame.message_size(bytes) else fail :bad_checksum
  if bytes[bytes.size - 8..].all(byte => byte == 0) and has_faded_trailer(cells) {
    fail :bad_checksum
  }

  bytes.truncate(size)
  Decoded { message: bytes, corrected_groups }
}
