// Stores a message in the order of cells' charges, which outlasts the charges themselves.
//
//     cells = rankcode.encode("Open in 2077.")
//     decoded = rankcode.decode(cells.map(charge => charge / 100))
//
// This is the basic format, and sturdy.stet is the other. The message is given a checksum
// (frame.stet), and each 3 bytes of that become a group of 12 cells (packing.stet), which survives
// one swap of neighbours in rank (group.stet). Groups are handled 32 at a time (block.stet), on
// every core, with the same results as the plain loops in plain.stet. What's proved of the two
// calls together is in promises.stet.

pub module

part plain, promises, proofs/rankcode

import parallel
import ./block
import ./frame
import ./group
import ./packing { bytes_per_group, number_at, set_value_at, stores, stores_first, value_at }

// A core takes this many blocks at a time, which is a few microseconds' work.
const blocks_per_job = 64
const groups_per_job = blocks_per_job * block.groups
const bytes_per_job = blocks_per_job * block.bytes

// Memory is asked for this far ahead, a cache line at a time.
const blocks_ahead = 4

// How the reading of some groups went: how many were corrected, or the first that was lost.
type Outcome = corrected(Size) | lost(Size)

pub data Decoded {
  message: List<u8>,
  corrected_groups: Size,  // How many groups had a swap, which shows how worn the cells are.
}

pub type Damaged =
  | partial_group           // The number of cells isn't a multiple of 12.
  | unreadable_group(Size)  // The first group that no single swap explains, counting from 0.
  | bad_checksum            // Every group was read, but some were wrong, flat, moved or missing.

Damaged is Shown {
  fn text(self) -> Text {
    match self {
      :partial_group => "the cells don't make whole groups of {group.size}"
      :unreadable_group(index) => "group {index} has more damage than one swap"
      :bad_checksum => "the message doesn't match its checksum"
    }
  }
}

// Returns the charge to put in each cell. That's 4 cells for each byte, and 36 to 44 more.
pub fn encode(message: [u8]) -> List<u16> {
  claim same as plain_encode
  claim never panics
  claim terminates
  claim stores(result, frame.frame_of(message))

  // The message's whole blocks are read where they are, so only the end of its frame is built.
  in_blocks = message.size - message.size % block.bytes
  ending = frame.ending(message, in_blocks)
  var cells = List.filled((in_blocks + ending.size) / bytes_per_group * group.size, u16(0))
  ending_at = in_blocks / block.bytes * block.cells
  cells[..ending_at].parallel_chunks(groups_per_job * group.size, (start, edit job) => {
    invariant every at in 0..min(start, ending_at) { cells[at] == charge_for(message, at) }

    write_blocks(message[start / group.size * bytes_per_group..], edit job)
    proof job_is_stored(message, start, job)
  })

  spec bytes = frame.frame_of(message)
  prove every index in 0..ending_at / group.size {
    group.charges_at(cells, index) == group.write(number_at(bytes, index))
  } by {
    group_is_stored(cells, message, index)
  }

  for index in 0..ending.size / bytes_per_group {
    invariant stores_first(cells, bytes, ending_at / group.size + index)

    cells[ending_at..].chunk(index, group.size).copy_from(group.write(value_at(ending, index)))
  }

  cells
}

// Recovers a message from a reading of each cell. Only their order within each group matters, so
// they can be on any scale.
pub fn decode(cells: [u16]) -> Decoded fails Damaged {
  claim same as plain_decode
  claim never panics
  claim terminates
  claim (fails :partial_group) == (cells.size % 12 != 0)
  claim if fails :unreadable_group(index) { is_first_lost(cells, 0, index) }
  claim (fails :bad_checksum) == (is_readable(cells) and not checks_out(cells))
  claim succeeds == (is_readable(cells) and checks_out(cells))

  // A message is only returned if it matches the checksum that was read with it.
  claim if succeeds { frame.holds(frame_in(cells), result.message) }
  claim if succeeds {
    result.corrected_groups == corrected_in(cells, 0, cells.size / 12)
  }

  if cells.size % group.size != 0 { fail :partial_group }

  // A job can't stop the others, so they're run in stretches that grow. A capsule that's beyond
  // repair is then refused after little work.
  groups = cells.size / group.size
  var bytes = List<u8>(), corrected_groups = 0, start = 0
  bytes.reserve_exact(groups * bytes_per_group)
  while start < groups {
    invariant bytes.size == start * bytes_per_group and 0 <= corrected_groups <= start <= groups

    // The groups so far are readable, their bytes are in place, and their swaps are counted.
    invariant is_progress(corrected_groups, cells, 0, bytes, start)

    end = min(groups, max(groups_per_job, 16 * start))
    bytes.grow_to(end * bytes_per_group, 0)
    outcome = read_stretch(cells, start, edit bytes[start * bytes_per_group..])
    proof outcome_adds_on(corrected_groups, outcome, cells, 0, bytes, start, bytes[start * 3..])
    match outcome {
      :corrected(count) => corrected_groups += count
      :lost(index) => fail :unreadable_group(index)
    }

    start = end
  }

  proof bytes_are_spelled(cells, bytes)
  size = frame.message_size(bytes) else fail :bad_checksum

  // Groups that have drained away read as zeros, and 4,294,803,457 zeros have a checksum of 0. So
  // that checksum only counts if its own groups still have their order.
  if frame.has_zero_checksum(bytes) and has_faded_trailer(cells) { fail :bad_checksum }

  bytes.truncate(size)
  Decoded { message: bytes, corrected_groups }
}

simd fn write_blocks(bytes: [u8], edit cells: [u16]) {
  require cells.size / block.cells <= bytes.size / block.bytes
  claim stores_first(cells, bytes, cells.size / block.cells * block.groups)

  for at in 0..cells.size / block.cells {
    invariant stores_first(cells, bytes, at * block.groups)

    block.write(bytes.chunk(at, block.bytes), edit cells.chunk(at, block.cells))
  }
}

// Whether three cells read the same in any of the checksum's groups, which is more than one tie.
fn has_faded_trailer(cells: [u16]) -> Bool {
  require cells.size / group.size >= frame.trailer_groups
  claim result == ends_faded(cells)

  groups = cells.size / group.size
  for index in groups - frame.trailer_groups..groups {
    if group.reads_faded(group_at(cells, index)) { return true }
  }

  false
}

// Fills `bytes` from the groups that start at `first`.
fn read_stretch(cells: [u16], first: Size, edit bytes: [u8]) -> Outcome {
  require bytes.size % bytes_per_group == 0
  require first + bytes.size / bytes_per_group <= cells.size / group.size
  claim never panics
  claim is_outcome(result, cells, first, bytes)

  if bytes.size <= bytes_per_job { return read_groups(cells, first, edit bytes) }

  var outcomes = List<Outcome>.filled(bytes.size.ceil_div(bytes_per_job), :corrected(0))
  parallel.each_index(outcomes.size, job => {
    invariant every done in 0..job {
      is_outcome(outcomes[done], cells, first + done * groups_per_job, job_of(bytes, done))
    }

    outcomes[job] =
      read_groups(cells, first + job * groups_per_job, edit bytes.chunk_up_to(job, bytes_per_job))
  })

  var total = 0
  for job, outcome in outcomes {
    invariant 0 <= total <= job * groups_per_job
    invariant is_progress(total, cells, first, bytes, min(job * groups_per_job, bytes.size / 3))

    proof outcome_adds_on(
      total,
      outcome,
      cells,
      first,
      bytes,
      job * groups_per_job,
      job_of(bytes, job),
    )
    :corrected(count) = outcome else return outcome
    total += count
  }

  :corrected(total)
}

// The same, for one job.
fn read_groups(cells: [u16], first: Size, edit bytes: [u8]) -> Outcome {
  require bytes.size % bytes_per_group == 0, bytes.size <= bytes_per_job
  require first + bytes.size / bytes_per_group <= cells.size / group.size
  claim never panics
  claim is_outcome(result, cells, first, bytes)

  groups = bytes.size / bytes_per_group
  var worn = [u32(0); blocks_per_job], corrected = 0
  read_blocks(cells[first * group.size..][..groups * group.size], edit bytes, edit worn)

  for at in 0..groups.ceil_div(block.groups) {
    invariant are_read(cells, first, bytes, min(at * block.groups, groups))
    invariant are_screened(cells, first, bytes, worn, at * block.groups, groups)
    invariant corrected == corrected_in(cells, first, first + min(at * block.groups, groups))

    (start, mask) = (at * block.groups, worn[at])
    if mask == 0 {
      proof intact_add_nothing(
        cells,
        first,
        first + start,
        first + min(start + block.groups, groups),
      )
      continue
    }

    for index in start..min(start + block.groups, groups) {
      invariant are_read(cells, first, bytes, index)
      invariant are_screened(cells, first, bytes, worn, index, groups)
      invariant corrected == corrected_in(cells, first, first + index)

      if (mask >> (index - start)) & 1 == 0 { continue }
      value = match group.read(group_at(cells, first + index)) {
        :intact(value) | :corrected(value) => value
        :unreadable => return :lost(first + index)
      }

      set_value_at(edit bytes, index, value)
      corrected += 1
    }
  }

  :corrected(corrected)
}

// Reads the groups that are intact, and gives each block a mask of the others. Those are left to
// the caller, since scalar code in this loop would keep it from getting the widest vectors.
simd fn read_blocks(cells: [u16], edit bytes: [u8], edit worn: [u32; blocks_per_job]) {
  require bytes.size <= blocks_per_job * block.bytes, cells.size == 4 * bytes.size
  claim never panics
  claim are_screened(cells, 0, bytes, worn, 0, bytes.size / 3)

  blocks = bytes.size / block.bytes
  for at in 0..blocks {
    invariant are_screened(cells, 0, bytes, worn, 0, at * block.groups)

    for line in 0..block.cells by 32 { cells.prefetch((at + blocks_ahead) * block.cells + line) }
    for line in 0..block.bytes by 64 { bytes.prefetch((at + blocks_ahead) * block.bytes + line) }
    worn[at] = block.read(cells.chunk(at, block.cells), edit bytes.chunk(at, block.bytes))
  }

  // The last few groups are padded to make a block.
  rest = cells[blocks * block.cells..]
  if not rest.is_empty() {
    var padded = [u16(0); block.cells], padded_bytes = [u8(0); block.bytes]
    padded[..rest.size].copy_from(rest)
    worn[blocks] = block.read(padded, edit padded_bytes)
    bytes[blocks * block.bytes..].copy_from(padded_bytes[..bytes.size % block.bytes])
    proof block_is_screened(
      cells,
      bytes,
      worn,
      blocks,
      padded,
      padded_bytes,
      bytes.size / 3 % block.groups,
    )
  }
}

// Returns the cells of one group, counting from 0, of a capsule in either format.
pub inline fn group_at(cells: [u16], index: Size) -> group.Charges {
  require index < cells.size / group.size
  claim every cell in 0..group.size { result[cell] == cells[index * group.size + cell] }
  claim result == group.charges_at(cells, index)

  packing.group_at(cells, index)
}
