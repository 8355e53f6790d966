// The terms and lemmas behind rankcode.stet's claims.

part of rankcode

// Writing: a job's cells are a slice of the whole, so they're followed one at a time.

spec fn charge_for(bytes: [u8], at: Int) -> u16 {
  group.write(frame.number_at(bytes, at / 12))[at.floor_mod(12)]
}

proof fn job_is_stored(bytes: [u8], start: Int, job: [u16]) {
  require start >= 0, start % 12 == 0, job.size % 12 == 0, (start + job.size) / 4 <= bytes.size
  require stores_first(job, bytes[start / 12 * 3..], job.size / 12)
  claim every at in 0..job.size { job[at] == charge_for(bytes, start + at) } by {
    prove job[at] == group.charges_at(job, at / 12)[at % 12]
    prove frame.number_at(bytes[start / 12 * 3..], at / 12)
      == frame.number_at(bytes, (start + at) / 12)
  }
}

proof fn group_is_stored(cells: [u16], bytes: [u8], index: Int) {
  require 0 <= index < cells.size / 12
  require every at in 12 * index..12 * index + 12 { cells[at] == charge_for(bytes, at) }
  claim group.charges_at(cells, index) == group.write(frame.number_at(bytes, index))
}
