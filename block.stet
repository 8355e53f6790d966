// The code of group.stet, for 32 groups at once. The basic format uses it for speed.
//
// A *row* is a vector with a lane for each group. The cells are first shuffled so that row c has
// cell c of every group, and then each step of the code is one operation on whole rows.

part proofs/block

import masks
import ./group { levels, modulus, weights }
import ./packing { bytes_per_group, number_at }

pub const groups = 32
pub const cells = groups * group.size
pub const bytes = groups * bytes_per_group

type Row = [u16; groups]
type Rows = [Row; group.size]
type Digit = u16 where it < group.size
type Digits = [[Digit; groups]; group.size]

const no_rows: Rows = [[0; groups]; group.size]

// A value's first four digits and its last four each fit a lane: it's `low + high_place * high`.
const high_place = 5 * 6 * 7 * 8

// Writes the charges that store a block's bytes.
pub inline fn write(message: [u8], edit out: [u16]) {
  require message.size == bytes, out.size == cells
  claim never panics
  claim every k in 0..groups {
    group.charges_at(out, k) == group.write(number_at(message, k))
  }

  digits = codewords(message)
  ranks = ranks_for(digits)
  var charges = no_rows
  for cell in 0..group.size {
    for k in 0..groups { charges[cell][k] = levels[ranks[cell][k]] }
  }

  prove every cell in 0..group.size {
    every k in 0..groups { charges[cell][k] == levels[ranks[cell][k]] }
  }

  put_rows(charges, edit out)
  prove every k in 0..groups {
    group.charges_at(out, k) == group.write(number_at(message, k))
  } by {
    group.ranks_give_the_charges(lane(digits, k), number_at(message, k), group.charges_at(out, k))
  }
}

// Writes the bytes of each group that's intact, and returns a mask of the others. Their bytes mean
// nothing, and are left for `group.read` to work out.
pub inline fn read(charges: [u16], edit out: [u8]) -> u32 {
  require charges.size == cells, out.size == bytes
  claim never panics
  claim every k in 0..groups {
    group.is_screened(group.charges_at(charges, k), number_at(out, k), is_worn(result, k))
  }

  rows = rows_of(charges)
  digits = inversions(rows)
  sums = weighted_sums(digits)

  var values = [u32(0); groups]
  for k in 0..groups {
    low = digits[4][k] + 5 * (digits[5][k] + 6 * (digits[6][k] + 7 * digits[7][k]))
    high = digits[8][k] + 9 * (digits[9][k] + 10 * (digits[10][k] + 11 * digits[11][k]))
    values[k] = u32(low) + high_place * u32(high)
  }

  for k in 0..groups {
    invariant every done in 0..k { number_at(out, done) == values[done] % (1 << 24) }

    out[3 * k] = u8(values[k] & 255)
    out[3 * k + 1] = u8((values[k] >> 8) & 255)
    out[3 * k + 2] = u8((values[k] >> 16) & 255)
  }

  prove every k in 0..groups {
    group.is_screened(
      group.charges_at(charges, k),
      number_at(out, k),
      sums[k] % modulus != 0 or values[k] >= 1 << 24,
    )
  } by {
    prove column(rows, k) == group.charges_at(charges, k)
    group.digits_tell_if_intact(group.charges_at(charges, k), lane(digits, k))
  }

  masks.bitmask_x32(k => sums[k] % modulus != 0) | masks.bitmask_x32(k => values[k] >= 1 << 24)
}

inline fn codewords(message: [u8]) -> Digits {
  require message.size == bytes
  claim fit_their_cells(result)
  claim every k in 0..groups { group.is_codeword(lane(result, k), number_at(message, k)) }

  var digits: Digits = [[0; groups]; group.size]
  for k in 0..groups {
    invariant fit_their_cells(digits)
    invariant every cell in 0..4 {
      every each in 0..groups { digits[cell][each] == 0 }
    }

    invariant every done in 0..k {
      group.number_of(lane(digits, done)) == number_at(message, done)
    }

    value = u32(message[3 * k]) | (u32(message[3 * k + 1]) << 8) | (u32(message[3 * k + 2]) << 16)
    (low, high) = (u16(value % high_place), u16(value / high_place))
    digits[4][k] = low % 5
    digits[5][k] = low / 5 % 6
    digits[6][k] = low / 5 / 6 % 7
    digits[7][k] = low / 5 / 6 / 7
    digits[8][k] = high % 9
    digits[9][k] = high / 9 % 10
    digits[10][k] = high / 9 / 10 % 11
    digits[11][k] = high / 9 / 10 / 11
  }

  sums = weighted_sums(digits)
  spec unchecked = digits
  for k in 0..groups {
    invariant fit_their_cells(digits)
    invariant every cell in 4..group.size { digits[cell] == unchecked[cell] }
    invariant every done in 0..k {
      (sums[done] + digits[1][done] + 2 * digits[2][done] + 6 * digits[3][done]) % modulus == 0
    }

    shortfall = (modulus - sums[k] % modulus) % modulus
    digits[1][k] = shortfall % 2
    digits[2][k] = shortfall / 2 % 3
    digits[3][k] = shortfall / 2 / 3
  }

  digits
}

// A cell's digit is its rank among the cells so far. Each later cell that comes in at or below it
// then lifts it by one.
inline fn ranks_for(digits: Digits) -> Digits {
  proved require fit_their_cells(digits)
  claim every cell in 0..group.size {
    every k in 0..groups {
      result[cell][k] == group.rank_among(lane(digits, k), cell, group.size)
    }
  }

  var ranks: Digits = [[0; groups]; group.size]
  for cell in 0..group.size {
    invariant every done in 0..cell {
      every k in 0..groups {
        ranks[done][k] == group.rank_among(lane(digits, k), done, group.size)
      }
    }

    var rank = [u16(0); groups]
    for k in 0..groups { rank[k] = digits[cell][k] }
    for later in cell + 1..group.size {
      // This shows a build that no guard is needed, so that the loop can be a vector operation.
      invariant every k in 0..groups { rank[k] < later }
      invariant every k in 0..groups { rank[k] == group.rank_among(lane(digits, k), cell, later) }

      for k in 0..groups { rank[k] += u16(rank[k] >= digits[later][k]) }
    }

    for k in 0..groups { ranks[cell][k] = rank[k] }
  }

  ranks
}

inline fn inversions(charges: Rows) -> Digits {
  claim every cell in 0..group.size {
    every k in 0..groups {
      result[cell][k] == group.emptier_before(column(charges, k), cell)
    }
  }

  var digits: Digits = [[0; groups]; group.size]
  for cell in 1..group.size {
    var counts = [u16(0); groups]
    for earlier in 0..cell {
      // As in `ranks_for`, this keeps a guard out of the loop.
      invariant every k in 0..groups { counts[k] <= earlier }

      for k in 0..groups { counts[k] += u16(charges[earlier][k] < charges[cell][k]) }
    }

    for k in 0..groups { digits[cell][k] = counts[k] }
  }

  digits
}

inline fn weighted_sums(digits: Digits) -> Row {
  claim every k in 0..groups { result[k] == group.sum_of(lane(digits, k)) }

  var sums = [u16(0); groups]
  for cell in 1..group.size {
    invariant every k in 0..groups { sums[k] == sum_before(digits, k, cell) }

    for k in 0..groups { sums[k] += u16(weights[cell]) * digits[cell][k] }
  }

  sums
}

// Deals the cells out to 12 rows, which takes a third of the time of picking out every twelfth one.
// Pairs of cells are quicker to move than single ones, so they're dealt into two piles, then each
// of those into three, and only then split.
inline fn rows_of(charges: [u16]) -> Rows {
  require charges.size == cells
  claim every r in 0..group.size {
    every k in 0..groups { result[r][k] == charges[k * group.size + r] }
  }

  var rows = no_rows
  for r in 0..group.size {
    for k in 0..groups { rows[r][k] = charges[r * groups + k] }
  }

  prove every at in 0..cells { nth(rows, at) == charges[at] }
  pairs = deal_pairs(deal_pairs(rows, 2), 3)
  prove every r in 0..group.size {
    every k in 0..groups {
      nth(pairs, (r - r % 2) * groups + 2 * k + r % 2) == charges[k * group.size + r]
    }
  }

  for r in 0..group.size {
    for k in 0..groups { rows[r][k] = item(pairs, r - r % 2, 2 * k + r % 2) }
  }

  rows
}

inline fn deal_pairs(rows: Rows, piles: Int) -> Rows {
  proved require piles == 2 or piles == 3
  claim every r in 0..group.size {
    every k in 0..groups { result[r][k] == nth(rows, dealt_from(r * groups + k, piles)) }
  }

  var dealt = no_rows
  for r in 0..group.size {
    (pile, place) = (r / (group.size / piles), r % (group.size / piles))
    for k in 0..groups {
      dealt[r][k] = item(rows, piles * place, 2 * (k / 2 * piles + pile) + k % 2)
    }
  }

  dealt
}

// Puts the cells of 12 rows back in order, which undoes `rows_of`.
inline fn put_rows(rows: Rows, edit out: [u16]) {
  require out.size == cells
  claim every r in 0..group.size {
    every k in 0..groups { out[k * group.size + r] == rows[r][k] }
  }

  in_order = merge_two(merge_two(merge_three(rows)))
  prove every r in 0..group.size {
    every k in 0..groups { nth(in_order, k * group.size + r) == rows[r][k] }
  }

  for r in 0..group.size {
    for k in 0..groups { out[r * groups + k] = in_order[r][k] }
  }

  prove every at in 0..cells { out[at] == nth(in_order, at) }
}

// These two take one cell from each pile in turn, which undoes a deal.
inline fn merge_two(piles: Rows) -> Rows {
  claim every r in 0..group.size {
    every k in 0..groups { result[r][k] == nth(piles, merged_from(r * groups + k, 2)) }
  }

  var rows = no_rows
  for r in 0..group.size {
    for k in 0..groups {
      at = r % 2 * groups + k
      rows[r][k] = if at % 2 == 0 { piles[r / 2][at / 2] } else { piles[6 + r / 2][at / 2] }
    }
  }

  rows
}

inline fn merge_three(piles: Rows) -> Rows {
  claim every r in 0..group.size {
    every k in 0..groups { result[r][k] == nth(piles, merged_from(r * groups + k, 3)) }
  }

  var rows = no_rows
  for r in 0..group.size {
    for k in 0..groups {
      at = r % 3 * groups + k
      rows[r][k] = if at % 3 == 0 {
        piles[r / 3][at / 3]
      } else if at % 3 == 1 {
        piles[4 + r / 3][at / 3]
      } else {
        piles[8 + r / 3][at / 3]
      }
    }
  }

  rows
}

// Counts `at` lanes from the start of a row, through the next two if need be.
inline fn item(rows: Rows, row: Int, at: Int) -> u16 {
  claim if 0 <= at < 3 * groups { result == nth(rows, row * groups + at) }

  if at < groups {
    rows[row][at]
  } else if at < 2 * groups {
    rows[row + 1][at - groups]
  } else {
    rows[row + 2][at - 2 * groups]
  }
}

spec fn fit_their_cells(digits: Digits) -> Bool {
  every cell in 0..group.size {
    every k in 0..groups { digits[cell][k] <= cell }
  }
}

// Whether a mask from `read` marks a group.
pub spec fn is_worn(mask: u32, k: Int) -> Bool { 0 <= k < groups and (mask >> k) & 1 == 1 }
