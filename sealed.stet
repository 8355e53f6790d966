// A cell of a capsule in 4 bytes, since a reading takes about as long as fetching the cells does.
//
//   28 bits   the rate, as an F32 without its sign and the top of its exponent
//    4 bits   a slot in a table of the levels that `encode` writes
//
// A capsule that has any other charge keeps a list of its charges as well.

import ./group { levels }

pub type Cell = u32

// A charge that's as wide as an F32, which it's quickest to convert to and compare beside.
pub type Charge = i32 where 0 <= it <= 65_535

const slots = 16

// The rates that fit are from 2^-15 up to 2^17. At the widest spread, they're within 2^±8.4.
const least_rate = F32(1.0 / 32_768.0).bits()

// A cell whose rate is 1.
pub const typical: Cell = cell(0, 1.0)

const level_in_slot: [Charge; slots] = slotted_levels()

// It panics if the rate doesn't fit.
pub inline fn cell(charge: u16, rate: F32) -> Cell {
  claim is_level(charge) == (level(result) == charge)
  claim rate_bits(result) == rate.bits()

  (rate.bits() - least_rate) * slots + slot_of(charge)
}

pub inline fn rate(cell: Cell) -> F32 { F32.from_bits(rate_bits(cell)) }

inline fn rate_bits(cell: Cell) -> u32 { cell / slots + least_rate }

pub inline fn is_level(charge: u16) -> Bool { level_in_slot[slot_of(charge)] == charge }

// It's the cell's charge, if that was a level.
pub inline fn level(cell: Cell) -> Charge { level_in_slot[cell % slots] }

// The levels all differ in these four bits.
inline fn slot_of(charge: u16) -> u32 { u32(charge) / 256 % slots }

fn slotted_levels() -> [Charge; slots] {
  var table: [Charge; slots] = [0; slots]
  for level in levels { table[slot_of(level)] = level }
  table
}
