// The code for one group of cells, in both formats. It stores 24 bits in the order of 12 charges.
//
// An *inversion* is a pair of cells of which the later is strictly the fuller. Counting, for each
// cell i, the inversions that end at it gives a digit from 0 to i, and each choice of those digits
// stands for exactly one order.
//
//   cell      0   1   2   3   4   5   6   7   8   9  10  11
//   weight    0   1   2   6   3   4   5   7   8   9  10  11
//   digit         |-check-|   |---- value, lowest first ---|
//
// The last eight digits are the value, in the mixed radix 5, 6 … 12. The three check digits make
// the weighted sum of all the digits a multiple of 24.
//
// When two cells that are neighbours in rank trade places, one inversion comes or goes. That moves
// one digit by 1, and the sum by that digit's weight. The weights and their negatives all differ
// modulo 24, so the sum's remainder says which digit moved, and which way. The idea is from Jiang,
// Schwartz and Bruck, "Correcting Charge-Constrained Errors in the Rank-Modulation Scheme" (2010).

pub module

must not panic

part proofs/group

pub const size = 12

const first_value_cell = 4
internal const modulus = 24
const lanes = 16  // The bytes in a vector, which has room for a group's ranks.

// The check digits have 2, 3 and 4 values, so their weights of 1, 2 and 6 reach every remainder.
internal const weights: [u8; size] = [0, 1, 2, 6, 3, 4, 5, 7, 8, 9, 10, 11]
const cell_of_weight: [u8; size] = [0, 1, 2, 4, 5, 6, 3, 7, 8, 9, 10, 11]

// The charges that are written, from the emptiest to the fullest. A leak takes a fraction of a
// charge, so each is a quarter more than the last, which makes all neighbours equally slow to swap.
internal const levels: [u16; size] = [
  5154, 6442, 8053, 10_066, 12_583, 15_729, 19_661, 24_576, 30_720, 38_400, 48_000, 60_000,
]

pub type Charges = [u16; size]
pub type Value = Int where 0 <= it < 1 << 24

// Two or more swaps can look like one swap of another value, or like none. Only the checksum of the
// whole message can tell.
pub type Reading =
  | intact(Value)     // The cells rank as that value's do.
  | corrected(Value)  // They would if two neighbours in rank traded places.
  | unreadable        // No value is that close.

internal type Digits = [u8; size]
type Ranks = [u8; lanes]  // The emptiest cell has rank 0.

// Returns the charges that store a value.
pub inline fn write(value: Value) -> Charges { charges_for(codeword(value)) }

// Returns the value that's stored in the order of these charges, undoing one adjacent swap.
pub inline fn read(charges: Charges) -> Reading {
  // The digits can count a little past 24 bits, but those orders are never written.
  digits = inversions(charges)
  syndrome = weighted_sum(digits) % modulus
  if syndrome == 0 {
    return :intact(Value.of(number_in(digits)) else return :unreadable)
  }

  mended = undo_swap(charges, digits, syndrome) else return :unreadable
  :corrected(Value.of(number_in(mended)) else return :unreadable)
}

// Whether the cells all read the same. `read` takes such a group for an intact 0, whatever it held.
pub fn reads_flat(charges: Charges) -> Bool {
  claim result == is_flat(charges)

  charges.all(charge => charge == charges[0])
}

// Whether the group has faded, so that three of its cells read the same.
internal fn reads_faded(charges: Charges) -> Bool {
  claim result == is_faded(charges)

  for last in 0..size {
    for middle in 0..last {
      for first in 0..middle {
        if charges[first] == charges[middle] == charges[last] { return true }
      }
    }
  }

  false
}

// Returns none if no single swap could have led to these digits.
fn undo_swap(charges: Charges, digits: Digits, syndrome: Int) -> Digits? {
  require 0 < syndrome < modulus
  proved require every cell in 0..size { digits[cell] == emptier_before(charges, cell) }

  if syndrome == modulus / 2 { return none }
  has_risen = syndrome < modulus / 2
  cell = Int(cell_of_weight[if has_risen { syndrome } else { modulus - syndrome }])

  // Heavier damage can move one digit too. If a swap did, the cell has just passed an earlier one,
  // which is still its neighbour.
  if neighbour(charges, cell, has_risen) >= cell { return none }

  var mended = digits
  mended[cell] = if has_risen { digits[cell] - 1 } else { digits[cell] + 1 }
  mended
}

// Returns the cell that's next in rank, below this one or above it. If there's none, that's the
// cell itself.
inline fn neighbour(charges: Charges, cell: Int, is_downward: Bool) -> Int {
  require 0 <= cell < size
  claim 0 <= result < size and are_neighbours(charges, result, cell)
  claim if result == cell {
    every other in 0..size {
      other == cell or is_below(charges, other, cell) != is_downward
    }
  } else {
    is_below(charges, result, cell) == is_downward
  }

  var nearest = cell, least_gap = Int.max_value()
  for other in 0..size {
    drop = height(charges, cell) - height(charges, other)
    gap = if is_downward { drop } else { -drop }
    if 0 < gap < least_gap { (nearest, least_gap) = (other, gap) }
  }

  nearest
}

// Ranks the cells by their charges, and equal ones with the earlier as the fuller.
inline fn height(charges: Charges, cell: Int) -> Int {
  require 0 <= cell < size

  Int(charges[cell]) * size - cell
}

inline fn codeword(value: Value) -> Digits {
  claim is_codeword(result, value)

  var digits = [u8(0); size], rest = u32(value)
  for cell in first_value_cell..size {
    digits[cell] = u8(rest % u32(cell + 1))
    rest /= u32(cell + 1)
  }

  shortfall = (modulus - weighted_sum(digits) % modulus) % modulus
  digits[1] = u8(shortfall % 2)
  digits[2] = u8(shortfall / 2 % 3)
  digits[3] = u8(shortfall / 6)
  digits
}

inline fn number_in(digits: Digits) -> Int {
  claim result == number_of(digits)

  var number = 0
  for cell in reverse first_value_cell..size { number = number * (cell + 1) + digits[cell] }
  number
}

inline fn weighted_sum(digits: Digits) -> Int {
  claim result == sum_of(digits)

  var sum = 0
  for cell in 0..size { sum += Int(weights[cell]) * digits[cell] }
  sum
}

inline fn charges_for(digits: Digits) -> Charges {
  require every cell in 0..size { digits[cell] <= cell }
  claim every cell in 0..size { emptier_before(result, cell) == digits[cell] }
  claim are_distinct(result)
  claim every cell in 0..size { result[cell] == levels[rank_among(digits, cell, size)] }

  var ranks = [u8(0); lanes]
  for cell in 1..size {
    invariant every k in 0..lanes { ranks[k] < cell }

    // The cells so far are ranked among themselves as their digits ask.
    invariant is_ranking(ranks, digits, cell)
    invariant every k in 0..cell { ranks[k] == rank_among(digits, k, cell) }

    spec before = ranks
    ranks = slot_in(ranks, cell, digits[cell])
    proof slotting_extends_ranking(before, ranks, digits, cell)
  }

  var charges = [u16(0); size]
  for cell in 0..size {
    invariant every k in 0..cell { charges[k] == levels[ranks[k]] }

    charges[cell] = levels[ranks[cell]]
  }

  charges
}

// Gives a cell a rank, and lifts the others to make room. The loop is one vector operation, so it
// also runs over the later cells, whose ranks are overwritten in their turn.
inline fn slot_in(ranks: Ranks, cell: Int, rank: u8) -> Ranks {
  require every k in 0..lanes { ranks[k] < size }
  claim every k in 0..lanes {
    result[k] == if k == cell { rank } else if ranks[k] >= rank { ranks[k] + 1 } else { ranks[k] }
  }

  var lifted = [u8(0); lanes]
  for k in 0..lanes {
    lifted[k] = if k == cell { rank } else { ranks[k] + u8(ranks[k] >= rank) }
  }

  lifted
}

// A tie isn't an inversion, so of two equal cells the earlier counts as the fuller.
inline fn inversions(charges: Charges) -> Digits {
  claim every cell in 0..size { result[cell] == emptier_before(charges, cell) }

  var digits = [u8(0); size]
  for cell in 1..size {
    for earlier in 0..cell { digits[cell] += u8(charges[earlier] < charges[cell]) }
  }

  digits
}

// One group of many cells, counting from 0. It's all zeros if there's no such group.
pub spec fn charges_at(cells: [u16], index: Int) -> Charges {
  claim if 0 <= index < cells.size / size {
    every cell in 0..size { result[cell] == cells[index * size + cell] }
  }

  if index < 0 or index >= cells.size / size { return [0; size] }
  at = index * size
  [
    cells[at],
    cells[at + 1],
    cells[at + 2],
    cells[at + 3],
    cells[at + 4],
    cells[at + 5],
    cells[at + 6],
    cells[at + 7],
    cells[at + 8],
    cells[at + 9],
    cells[at + 10],
    cells[at + 11],
  ]
}

// Whether a first look has found an intact group's value, or has rightly set the group aside.
internal spec fn is_screened(charges: Charges, number: Int, is_set_aside: Bool) -> Bool {
  if read(charges) is :intact(value) { not is_set_aside and number == value } else { is_set_aside }
}

// A group is *flat* if its cells all read the same.
pub spec fn is_flat(charges: [u16]) -> Bool {
  every cell in 0..charges.size { charges[cell] == charges[0] }
}

// A group has *faded* if three of its cells read the same, which takes more than one swap or tie.
internal spec fn is_faded(charges: Charges) -> Bool {
  any c in 0..size {
    any b in 0..c {
      any a in 0..b { charges[a] == charges[b] == charges[c] }
    }
  }
}

// Whether cell `a` still reads lower than cell `b`, if it was written lower.
pub spec fn keeps_order(written: Charges, readings: Charges, a: Int, b: Int) -> Bool {
  not (0 <= a < size and 0 <= b < size) or written[a] >= written[b] or readings[a] < readings[b]
}

pub spec fn is_in_order(written: Charges, readings: Charges) -> Bool {
  every a in 0..size {
    every b in 0..size { keeps_order(written, readings, a, b) }
  }
}

// Whether every pair of cells but one is still in order. That pair may be swapped, tied or neither.
pub spec fn is_in_order_but(written: Charges, readings: Charges, first: Int, second: Int) -> Bool {
  0 <= first < second < size and every a in 0..size {
    every b in 0..size {
      (min(a, b) == first and max(a, b) == second) or keeps_order(written, readings, a, b)
    }
  }
}

pub spec fn has_one_swap_at_most(written: Charges, readings: Charges) -> Bool {
  any first in 0..size {
    any second in 0..size { is_in_order_but(written, readings, first, second) }
  }
}

// A capsule is *lightly worn* if it has all of its cells, and no group has more than one swap or
// tie.
pub spec fn is_lightly_worn(written: [u16], readings: [u16]) -> Bool {
  readings.size == written.size and every index in 0..readings.size / size {
    has_one_swap_at_most(charges_at(written, index), charges_at(readings, index))
  }
}

// Whether cell `a` ranks below cell `b`. Of two equal cells, the later does.
pub spec fn is_below(charges: Charges, a: Int, b: Int) -> Bool {
  0 <= a < size
    and 0 <= b < size
    and (charges[a] < charges[b] or (charges[a] == charges[b] and a > b))
}

// Whether these two cells rank the other way round, and no others do. They have to be neighbours,
// since a cell that lay between them would have changed places with one of them too.
pub spec fn differs_only_at(written: Charges, readings: Charges, first: Int, second: Int) -> Bool {
  every b in 0..size {
    every a in 0..b {
      (is_below(written, a, b) != is_below(readings, a, b)) == (a == first and b == second)
    }
  }
}

pub spec fn has_no_swap(written: Charges, readings: Charges) -> Bool {
  every b in 0..size {
    every a in 0..b { is_below(written, a, b) == is_below(readings, a, b) }
  }
}

pub spec fn has_one_swap(written: Charges, readings: Charges) -> Bool {
  any second in 0..size {
    any first in 0..second { differs_only_at(written, readings, first, second) }
  }
}

// What each reading means, for any charges at all. So they're unreadable just when no value's cells
// rank as they do, with one swap or none.
pub proof fn reading_is_exact(value: Value, readings: Charges) {
  claim (read(readings) == :intact(value)) == has_no_swap(write(value), readings)
  claim (read(readings) == :corrected(value)) == has_one_swap(write(value), readings)

  if has_no_swap(write(value), readings) { no_swap_is_intact(value, readings) }
  if read(readings) == :intact(value) { intact_has_no_swap(value, readings) }
  if read(readings) == :corrected(value) { corrected_has_one_swap(value, readings) }
  prove every second in 0..size {
    every first in 0..second {
      if differs_only_at(write(value), readings, first, second) {
        read(readings) == :corrected(value)
      }
    }
  } by {
    swap_is_corrected(value, readings, first, second)
  }
}

// Any draining that keeps the cells in order leaves the value as it was written.
pub proof fn draining_keeps_the_value(value: Value, readings: Charges) {
  require is_in_order(write(value), readings)
  claim read(readings) == :intact(value)

  no_swap_is_intact(value, readings)
}

// One swap or tie is always corrected, however much the cells have drained as well.
pub proof fn one_swap_is_corrected(value: Value, readings: Charges) {
  require has_one_swap_at_most(write(value), readings)
  claim read(readings) == :intact(value) or read(readings) == :corrected(value)

  prove every first in 0..size {
    every second in 0..size {
      if is_in_order_but(write(value), readings, first, second) {
        read(readings) == :intact(value) or read(readings) == :corrected(value)
      }
    }
  } by {
    if is_below(write(value), first, second) == is_below(readings, first, second) {
      no_swap_is_intact(value, readings)
    } else {
      swap_is_corrected(value, readings, first, second)
    }
  }
}
