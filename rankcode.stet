// Stores a message in the order of cells' charges, which outlasts the charges themselves.
//
//     cells = rankcode.encode("Open in 2077.")
//     decoded = rankcode.decode(cells.map(charge => charge / 100))
//
// The message is given a checksum (frame.stet), and each 3 bytes of that become a group of 12 cells
// (group.stet), which survives one swap of neighbours in rank.

pub module

part plain

import hint
import masks
import parallel
import cpu/simd512
import ./block
import ./frame { bytes_per_group }
import ./group

// A core takes this many groups at a time, which is a few microseconds' work.
const groups_per_job = 64 * block.groups

// Memory is asked for this far ahead, a cache line at a time.
const blocks_ahead = 4

pub data Decoded {
  message: List<u8>,
  corrected_groups: Size,  // How many groups had a swap, which shows how worn the cells are.
}

pub type Damaged =
  | partial_group           // The number of cells isn't a multiple of 12.
  | unreadable_group(Size)  // The first group that no single swap explains, counting from 0.
  | bad_checksum            // Every group was read, but some were wrong, moved or missing.

Damaged is Shown {
  fn text(self) -> Text {
    match self {
      :partial_group => "the cells don't make whole groups of {group.size}"
      :unreadable_group(index) => "group {index} has more damage than one swap"
      :bad_checksum => "the message doesn't match its checksum"
    }
  }
}

// Returns the charge to put in each cell. That's 4 cells for each byte, and 36 to 44 more.
pub fn encode(message: [u8]) -> List<u16> {
  tested claim same as plain_encode

  // The message's whole blocks are read where they are, so only the end of its frame is built.
  in_blocks = message.size - message.size % block.bytes
  ending = frame.ending(message, in_blocks)
  var cells = List.filled((in_blocks + ending.size) / bytes_per_group * group.size, u16(0))
  ending_at = in_blocks / block.bytes * block.cells
  cells[..ending_at].parallel_chunks(groups_per_job * group.size, (start, edit job) => {
    write_blocks(message[start / group.size * bytes_per_group..], edit job)
  })

  for index in 0..ending.size / bytes_per_group {
    cells[ending_at..].chunk(index, group.size).copy_from(group.write(value_at(ending, index)))
  }

  cells
}

// Recovers a message from a reading of each cell. Only their order within each group matters, so
// they can be on any scale.
pub fn decode(cells: [u16]) -> Decoded fails Damaged {
  tested claim same as plain_decode
  tested claim never panics

  if cells.size % group.size != 0 { fail :partial_group }

  // A job can't stop the others, so they're run in stretches that grow. A capsule that's beyond
  // repair is then refused after little work.
  groups = cells.size / group.size
  var bytes = List<u8>(), corrected_groups = 0, start = 0
  bytes.reserve_exact(groups * bytes_per_group)
  while start < groups {
    end = min(groups, max(groups_per_job, 16 * start))
    bytes.grow_to(end * bytes_per_group, 0)
    corrected_groups += read_stretch(cells, start, edit bytes[start * bytes_per_group..])
    start = end
  }

  bytes.truncate(frame.message_size(bytes) else fail :bad_checksum)
  Decoded { message: bytes, corrected_groups }
}

simd fn write_blocks(bytes: [u8], edit cells: [u16]) {
  require cells.size / block.cells <= bytes.size / block.bytes

  simd512.enable()
  for at in 0..cells.size / block.cells {
    block.write(bytes.chunk(at, block.bytes), edit cells.chunk(at, block.cells))
  }
}

// Fills `bytes` from the groups that start at `first`, and returns how many were corrected.
fn read_stretch(cells: [u16], first: Size, edit bytes: [u8]) -> Size fails Damaged {
  job_size = groups_per_job * bytes_per_group
  if bytes.size <= job_size { return read_groups(cells, first, edit bytes) }

  var corrected = List.filled(bytes.size.ceil_div(job_size), 0)
  parallel.each_index(corrected.size, job => {
    corrected[job] =
      read_groups(cells, first + job * groups_per_job, edit bytes.chunk_up_to(job, job_size))
  })

  corrected.sum()
}

// The same, on one core.
simd fn read_groups(cells: [u16], first: Size, edit bytes: [u8]) -> Size fails Damaged {
  simd512.enable()

  var corrected = 0
  blocks = bytes.size / block.bytes
  run = cells[first * group.size..][..blocks * block.cells]
  for at in 0..blocks {
    for line in 0..block.cells by 32 { run.prefetch((at + blocks_ahead) * block.cells + line) }
    for line in 0..block.bytes by 64 { bytes.prefetch((at + blocks_ahead) * block.bytes + line) }

    var worn = u64(block.read(run.chunk(at, block.cells), edit bytes.chunk(at, block.bytes)))
    while worn != 0 {
      index = at * block.groups + masks.first_set_bit(worn)
      corrected += read_group(cells, first + index, edit bytes.chunk(index, bytes_per_group))
      worn = masks.clear_first_set_bit(worn)
    }
  }

  for index in blocks * block.groups..bytes.size / bytes_per_group {
    corrected += read_group(cells, first + index, edit bytes.chunk(index, bytes_per_group))
  }

  corrected
}

// Returns 1 if the group had to be corrected, and otherwise 0.
fn read_group(cells: [u16], index: Size, edit bytes: [u8]) -> Size fails Damaged {
  hint.no_inline()

  (value, corrected) = match group.read(group_at(cells, index)) {
    :intact(value) => (value, 0)
    :corrected(value) => (value, 1)
    :unreadable => fail :unreadable_group(index)
  }

  bytes.copy_from([u8(value % 256), u8(value / 256 % 256), u8(value / 65_536)])
  corrected
}

// Returns the cells of one group, counting from 0.
pub inline fn group_at(cells: [u16], index: Size) -> group.Charges {
  require index < cells.size / group.size
  claim every cell in 0..group.size { result[cell] == cells[index * group.size + cell] }

  var charges = [u16(0); group.size]
  charges.copy_from(cells[index * group.size..(index + 1) * group.size])
  charges
}

inline fn value_at(bytes: [u8], index: Size) -> group.Value {
  require index < bytes.size / bytes_per_group

  at = index * bytes_per_group
  Int(bytes[at]) + Int(bytes[at + 1]) * 256 + Int(bytes[at + 2]) * 65_536
}
