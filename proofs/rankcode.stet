// The terms and lemmas behind rankcode.stet's claims.

part of rankcode

// Writing: a job's cells are a slice of the whole, so they're followed one at a time.

spec fn charge_for(bytes: [u8], at: Int) -> u16 {
  group.write(number_at(bytes, at / 12))[at.floor_mod(12)]
}

proof fn job_is_stored(bytes: [u8], start: Int, job: [u16]) {
  require start >= 0, start % 12 == 0, job.size % 12 == 0, (start + job.size) / 4 <= bytes.size
  require stores_first(job, bytes[start / 12 * 3..], job.size / 12)
  claim every at in 0..job.size { job[at] == charge_for(bytes, start + at) }
}

proof fn group_is_stored(cells: [u16], bytes: [u8], index: Int) {
  require 0 <= index < cells.size / 12
  require every at in 12 * index..12 * index + 12 { cells[at] == charge_for(bytes, at) }
  claim group.charges_at(cells, index) == group.write(number_at(bytes, index))
}

// Reading: `bytes` and `worn` are a job's, and count from its first group.

// Whether the job's first few groups are readable, and their bytes are in place.
spec fn are_read(cells: [u16], first: Int, bytes: [u8], groups: Int) -> Bool {
  are_readable(cells, first, first + groups)
    and every index in 0..groups { number_at(bytes, index) == value_in(cells, first + index) }
}

spec fn is_marked(worn: [u32; blocks_per_job], index: Int) -> Bool {
  0 <= index < groups_per_job and block.is_worn(worn[index / 32], index % 32)
}

// Whether these of the job's groups have their bytes if they're intact, and a mark if they aren't.
spec fn are_screened(
  cells: [u16],
  first: Int,
  bytes: [u8],
  worn: [u32; blocks_per_job],
  start: Int,
  end: Int,
) -> Bool {
  every index in start..end {
    group.is_screened(
      group.charges_at(cells, first + index),
      number_at(bytes, index),
      is_marked(worn, index),
    )
  }
}

proof fn block_is_screened(
  cells: [u16],
  bytes: [u8],
  worn: [u32; blocks_per_job],
  at: Int,
  block_cells: [u16],
  block_bytes: [u8],
  groups: Int,
) {
  require 0 <= at < blocks_per_job,
    0 <= groups <= 32,
    block_cells.size == 384,
    block_bytes.size == 96
  require at * 384 + groups * 12 <= cells.size, at * 96 + groups * 3 <= bytes.size
  require every i in 0..groups * 12 { block_cells[i] == cells[at * 384 + i] }
  require every i in 0..groups * 3 { block_bytes[i] == bytes[at * 96 + i] }
  require every k in 0..32 {
    group.is_screened(
      group.charges_at(block_cells, k),
      number_at(block_bytes, k),
      block.is_worn(worn[at], k),
    )
  }

  claim are_screened(cells, 0, bytes, worn, at * 32, at * 32 + groups)
}

proof fn intact_add_nothing(cells: [u16], first: Int, start: Int, end: Int) {
  require first <= start <= end,
    every index in start..end { reading_at(cells, index) is :intact(_) }
  claim corrected_in(cells, first, end) == corrected_in(cells, first, start)
}

// Putting the jobs together.

spec fn is_progress(corrected: Int, cells: [u16], first: Int, bytes: [u8], groups: Int) -> Bool {
  are_read(cells, first, bytes, groups) and corrected == corrected_in(cells, first, first + groups)
}

spec fn is_outcome(outcome: Outcome, cells: [u16], first: Int, bytes: [u8]) -> Bool {
  match outcome {
    :corrected(count) =>
      count <= bytes.size / 3 and is_progress(count, cells, first, bytes, bytes.size / 3)
    :lost(index) => index < first + bytes.size / 3 and is_first_lost(cells, first, index)
  }
}

spec fn job_of(bytes: [u8], job: Int) -> [u8] {
  start = min(max(job, 0) * bytes_per_job, bytes.size)
  bytes[start..min(start + bytes_per_job, bytes.size)]
}

// `part` is the bytes of the groups that come after those that are done.
proof fn outcome_adds_on(
  corrected: Int,
  outcome: Outcome,
  cells: [u16],
  first: Int,
  bytes: [u8],
  done: Int,
  part: [u8],
) {
  require 0 <= done,
    3 * done + part.size <= bytes.size,
    part == bytes[3 * done..3 * done + part.size]
  require is_progress(corrected, cells, first, bytes, done),
    is_outcome(outcome, cells, first + done, part)
  claim match outcome {
    :corrected(count) => is_progress(corrected + count, cells, first, bytes, done + part.size / 3)
    :lost(index) => is_first_lost(cells, first, index)
  }

  prove every index in done..done + part.size / 3 {
    number_at(bytes, index) == number_at(part, index - done)
  }
}

proof fn bytes_are_spelled(cells: [u16], bytes: [u8]) {
  require bytes.size == cells.size / 12 * 3, are_read(cells, 0, bytes, cells.size / 12)
  claim bytes == frame_in(cells)
}

proof fn explained_is_readable(cells: [u16], index: Int) {
  claim is_explained(cells, index) == (reading_at(cells, index) is not :unreadable)

  spec charges = group.charges_at(cells, index)
  group.reading_is_exact(value_in(cells, index), charges)
}

proof fn flat_is_readable(cells: [u16]) {
  require has_drained_flat(cells)
  claim are_readable(cells, 0, cells.size / 12)

  prove every index in 0..cells.size / 12 { reading_at(cells, index) == :intact(0) } by {
    // Ties go to the earlier cell, so a flat group has the order of the value 0.
    group.flat_reads_as_zero(group.charges_at(cells, index))
  }
}

proof fn swaps_are_counted(written: [u16], readings: [u16], groups: Int) {
  require every index in 0..groups {
    (reading_at(readings, index) is :corrected(_)) == is_swapped(written, readings, index)
  }

  claim corrected_in(readings, 0, groups)
    == range_list(0, groups).count(index => is_swapped(written, readings, index))
}
