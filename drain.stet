// Works out what cells read after they have leaked.
//
// `reading` is the rule, and most of its time goes to `exp2`. But the rates are usually close to 1,
// where a short polynomial brackets the fraction that's left. If both ends of the bracket round to
// the same reading, that's the rule's answer too, and only the other cells need the rule itself.
// Either way, each reading is checked against what was written. tests/floats.stet tries the
// bracket.
//
// With a floor, all of that is done to the part of each charge that's above it.

import masks
import ./sealed { Charge }

const lanes = 32

// A core takes this many rows of cells at a time.
const rows_per_job = 256
const cells_per_job = rows_per_job * lanes
const cells_ahead = 1024

// Adding this to a small F32 rounds it to a whole number, and leaves that in the lowest bits.
const rounder: F32 = 1 << 23

// The most that an F32 operation's rounding changes a result, as a fraction of it.
const rounding_error = 1.0 / F64(1 << 24)

// The fraction of a charge that's left is at least a polynomial in `rate - 1`, and less than that
// plus `width`.
internal data Bracket { terms: [F32; 6], width: F32 }

data Age { half_lives: F32, bracket: Bracket? }

// No rate differs from 1 by more than `deviation`. If `charges` is empty, they're all levels.
pub fn readings(
  cells: [sealed.Cell],
  charges: [u16],
  deviation: F64,
  half_lives: F32,
  floor: u16,
) -> List<u16> {
  require charges.is_empty() or charges.size == cells.size
  claim result.size == cells.size
  claim every at in 0..cells.size {
    could_be_left(result[at], charge_in(cells, charges, at), floor)
  }

  age = Age { half_lives, bracket: Bracket.of(deviation, F64(half_lives)) }
  var out = List.filled(cells.size, u16(0))
  out.parallel_chunks(cells_per_job, (start, edit job) => {
    end = start + job.size
    if floor > 0 {
      written = if charges.is_empty() {
        levels_in(cells[start..end])
      } else {
        copy charges[start..end]
      }

      read_with_floor(cells[start..end], written, floor, age, edit job)
    } else if charges.is_empty() {
      read_levels(cells[start..end], age, edit job)
    } else {
      read_charges(cells[start..end], charges[start..end], age, edit job)
    }
  })

  out
}

inline fn reading(written: Charge, rate: F32, half_lives: F32) -> u16 {
  claim result <= written

  charge = (F32(written) * (-half_lives * rate).exp2()).round()
  left = u16(charge.to_int(0, u16.max_value()) else panic("a charge is never negative"))
  if left > written { gained_charge() }
  left
}

fn gained_charge() -> never { panic("a leak can only take charge away") }

// Returns none if the bracket would be too wide to settle most cells.
internal fn Bracket.of(deviation: F64, half_lives: F64) -> Bracket? {
  // The fraction is 2^-half_lives * e^(-decay * (rate - 1)), and the terms are its Taylor series.
  decay = half_lives * F64(2).ln()
  reach = decay * deviation
  if not (half_lives <= 64.0 and reach <= 1.0) { return none }

  // Each error is a fraction of `most`. The rule rounds its exponent, which costs `decay + reach`
  // roundings, then its power, which costs 2, and then the charge. The estimate rounds `rate - 1`,
  // which costs `reach`, then its terms, then its sums, which cost `1 + reach`, and then the top of
  // the bracket. The last quarter covers the errors' products.
  typical = (-half_lives).exp2()
  most = typical * reach.exp()
  error = most * (reach.powi(6) / 720.0 + (decay + 3.0 * reach + 6.25) * rounding_error)
  if error * F64(u16.max_value()) > 0.1 { return none }

  var terms = [F32(typical - error); 6], term = typical
  for power in 1..6 {
    term *= -decay / F64(power)
    terms[power] = F32(term)
  }

  Bracket { terms, width: F32(2.0 * error) }
}

internal inline fn Bracket.lower_end(self, rate: F32) -> F32 {
  var sum = @terms[5]
  for power in reverse 0..5 { sum = sum.mul_add(rate - 1.0, @terms[power]) }
  sum
}

// A cell's charge up to the floor is trapped, and only the rest leaks. These loops are kept out of
// `read_charges`, where they cost it its 512-bit vectors, and so 40% more time even with no floor.
simd fn read_with_floor(
  cells: [sealed.Cell],
  charges: [u16],
  floor: u16,
  age: Age,
  edit out: [u16],
) {
  require cells.size == out.size, charges.size == out.size, out.size <= cells_per_job
  claim every at in 0..out.size { could_be_left(out[at], charges[at], floor) }

  read_charges(cells, charges.map(charge => charge - min(charge, floor)), age, edit out)
  for at in 0..out.size { out[at] += min(charges[at], floor) }
}

simd fn levels_in(cells: [sealed.Cell]) -> List<u16> { cells.map(cell => u16(sealed.level(cell))) }

simd fn read_levels(cells: [sealed.Cell], age: Age, edit out: [u16]) {
  require cells.size == out.size, out.size <= cells_per_job
  claim every at in 0..out.size { out[at] <= sealed.level(cells[at]) }

  read_job(cells, at => sealed.level(cells[at]), age, edit out)
}

simd fn read_charges(cells: [sealed.Cell], charges: [u16], age: Age, edit out: [u16]) {
  require cells.size == out.size, charges.size == out.size, out.size <= cells_per_job
  claim every at in 0..out.size { out[at] <= charges[at] }

  read_job(cells, at => charges[at], age, edit out)
}

inline fn read_job(cells: [sealed.Cell], written: fn(Int) -> Charge, age: Age, edit out: [u16]) {
  require cells.size == out.size, out.size <= cells_per_job
  claim every at in 0..out.size { out[at] <= written(at) }

  var settled: Size = 0
  if age.bracket is some(known) and out.size >= lanes {
    var doubts = Doubts {}
    rows = out.size / lanes
    for row in 0..rows {
      invariant every at in 0..row * lanes { out[at] <= written(at) }

      // Memory is asked for well ahead, a cache line at a time.
      for line in 0..lanes by 16 { cells.prefetch(row * lanes + cells_ahead + line) }
      out.prefetch(row * lanes + cells_ahead)

      var charges = [i32(0); lanes], low = [F32(0); lanes], high = [F32(0); lanes]
      for k in 0..lanes {
        fraction = known.lower_end(sealed.rate(cells[row * lanes + k]))
        charges[k] = written(row * lanes + k)
        low[k] = F32(charges[k]).mul_add(fraction, rounder)
        high[k] = F32(charges[k]).mul_add(fraction + known.width, rounder)
      }

      for k in 0..lanes { out[row * lanes + k] = u16.wrap(low[k].bits()) }
      gains = masks.bitmask_x32(k => i32(low[k].bits() & 0xffff) > charges[k])
      if gains != 0 { gained_charge() }
      prove every k in 0..lanes {
        out[row * lanes + k] <= charges[k] and charges[k] == written(row * lanes + k)
      }

      doubts.add(row, masks.bitmask_x32(k => low[k] != high[k]))
    }

    // If nearly every row is in doubt, it's quicker to work them all out again below.
    if doubts.size <= rows * 3 / 4 {
      doubts.settle(cell => {
        invariant every at in 0..rows * lanes { out[at] <= written(at) }

        out[cell] = reading(written(cell), sealed.rate(cells[cell]), age.half_lives)
      })

      settled = rows * lanes
    }
  }

  for cell in settled..out.size {
    invariant every at in 0..cell { out[at] <= written(at) }

    out[cell] = reading(written(cell), sealed.rate(cells[cell]), age.half_lives)
  }
}

// The rows that have cells in doubt. Each entry is a row's number, above a mask of those cells.
// They turn up at random, so nothing here branches on whether there's another.
type Doubts { entries: [u64; rows_per_job] = [0; rows_per_job], size: Size = 0 }

inline fn Doubts.add(edit self, row: Size, cells: u32) {
  @entries[@size] = (u64(row) << lanes) | u64(cells)
  @size += Int(cells != 0)
}

// Each pass takes one cell from each row, and keeps the rows that have more.
inline fn Doubts.settle(edit self, work_out: fn(Int)) {
  for _ in 0..lanes {
    if @size == 0 { break }
    for at in 0..replace(edit @size, 0) {
      (row, cells) = (Int(@entries[at] >> lanes), u32.wrap(@entries[at]))
      work_out(row * lanes + masks.first_set_bit(cells))
      @add(row, cells & (cells - 1))
    }
  }
}

// A leak adds no charge, and takes none that's trapped.
pub spec fn could_be_left(left: Int, written: Int, floor: Int) -> Bool {
  min(written, floor) <= left <= written
}

// What was written in a cell.
pub spec fn charge_in(cells: [sealed.Cell], charges: [u16], at: Int) -> Int {
  if 0 <= at < charges.size {
    charges[at]
  } else if 0 <= at < cells.size {
    sealed.level(cells[at])
  } else {
    0
  }
}
