// Stores a message in the order of cells' charges, which outlasts the charges themselves.
//
//     cells = rankcode.encode("Open in 2077.")
//     decoded = rankcode.decode(cells.map(charge => charge / 100))
//
// The message is given a checksum (frame.stet), and each 3 bytes of that become a group of 12 cells
// (group.stet), which survives one swap of neighbours in rank.

pub module

import ./frame { bytes_per_group }
import ./group

pub data Decoded {
  message: List<u8>,
  corrected_groups: Size,  // How many groups had a swap, which shows how worn the cells are.
}

pub type Damaged =
  | partial_group           // The number of cells isn't a multiple of 12.
  | unreadable_group(Size)  // The first group that no single swap explains, counting from 0.
  | bad_checksum            // Every group was read, but some were wrong, moved or missing.

Damaged is Shown {
  fn text(self) -> Text {
    match self {
      :partial_group => "the cells don't make whole groups of {group.size}"
      :unreadable_group(index) => "group {index} has more damage than one swap"
      :bad_checksum => "the message doesn't match its checksum"
    }
  }
}

// Returns the charge to put in each cell. That's 4 cells for each byte, and 36 to 44 more.
pub simd fn encode(message: [u8]) -> List<u16> {
  bytes = frame.wrap(message)
  var cells = List<u16>()
  cells.reserve(bytes.size / bytes_per_group * group.size)
  for index in 0..bytes.size / bytes_per_group {
    at = index * bytes_per_group
    cells.extend(
      group.write(Int(bytes[at]) + Int(bytes[at + 1]) * 256 + Int(bytes[at + 2]) * 65_536)
    )
  }

  cells
}

// Recovers a message from a reading of each cell. Only their order within each group matters, so
// they can be on any scale.
pub simd fn decode(cells: [u16]) -> Decoded fails Damaged {
  if cells.size % group.size != 0 { fail :partial_group }

  var bytes = List<u8>(), corrected_groups = 0
  bytes.reserve(cells.size / group.size * bytes_per_group)
  for index in 0..cells.size / group.size {
    var charges = [u16(0); group.size]
    charges.copy_from(cells[index * group.size..(index + 1) * group.size])
    value = match group.read(charges) {
      :intact(value) => value
      :corrected(value) => {
        corrected_groups += 1
        value
      }
      :unreadable => fail :unreadable_group(index)
    }

    bytes.extend([u8(value % 256), u8(value / 256 % 256), u8(value / 65_536)])
  }

  bytes.truncate(frame.message_size(bytes) else fail :bad_checksum)
  Decoded { message: bytes, corrected_groups }
}
