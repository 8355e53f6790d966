// The terms and lemmas behind group.stet's claims.

part of group

internal spec fn emptier_before(charges: Charges, cell: Int) -> Int {
  if cell < 0 or cell >= size { return 0 }
  limit = charges[cell]
  charges[..cell].count(charge => charge < limit)
}

spec fn are_distinct(charges: Charges) -> Bool {
  every a in 0..size {
    every b in 0..size { a == b or charges[a] != charges[b] }
  }
}

internal spec fn sum_of(d: Digits) -> Int {
  d[1]
    + 2 * d[2]
    + 6 * d[3]
    + 3 * d[4]
    + 4 * d[5]
    + 5 * d[6]
    + 7 * d[7]
    + 8 * d[8]
    + 9 * d[9]
    + 10 * d[10]
    + 11 * d[11]
}

internal spec fn number_of(d: Digits) -> Int {
  d[4] + 5 * (d[5] + 6 * (d[6] + 7 * (d[7] + 8 * (d[8] + 9 * (d[9] + 10 * (d[10] + 11 * d[11]))))))
}

internal spec fn is_codeword(digits: Digits, value: Int) -> Bool {
  (every cell in 0..size { digits[cell] <= cell })
    and sum_of(digits) % modulus == 0
    and number_of(digits) == value
}

// Writing: the ranks, and so the charges, have the inversions that the digits ask for.

// A cell's rank among the first `cells` cells.
internal spec fn rank_among(digits: Digits, cell: Int, cells: Int) -> Int {
  require 0 <= cell < cells <= size

  if cells == cell + 1 { return digits[cell] }
  before = rank_among(digits, cell, cells - 1)
  before + Int(before >= digits[cells - 1])
}

spec fn ranked_below(ranks: Ranks, cells: Int, limit: Int) -> Int {
  if 0 <= cells <= lanes { ranks[..cells].count(rank => rank < limit) } else { 0 }
}

// Whether the first `cells` cells have the ranks 0 to `cells - 1`, in the order that the digits
// give.
spec fn is_ranking(ranks: Ranks, digits: Digits, cells: Int) -> Bool {
  1 <= cells <= size
    and (every limit in 0..=cells { ranked_below(ranks, cells, limit) == limit })
    and (every k in 0..cells { ranked_below(ranks, k, ranks[k]) == digits[k] })
    and (every a in 0..cells {
      every b in 0..cells { a == b or ranks[a] != ranks[b] }
    })
}

proof fn ranked_alike(before: Ranks, after: Ranks, cells: Int, limit: Int, new_limit: Int) {
  require 0 <= cells <= size, every k in 0..cells { (before[k] < limit) == (after[k] < new_limit) }
  claim ranked_below(before, cells, limit) == ranked_below(after, cells, new_limit)
}

proof fn slotting_extends_ranking(before: Ranks, after: Ranks, digits: Digits, cell: Int) {
  require 1 <= cell < size, digits[cell] <= cell, is_ranking(before, digits, cell)
  require after[cell] == digits[cell]
  require every k in 0..cell {
    after[k] == if before[k] >= digits[cell] { before[k] + 1 } else { before[k] }
  }

  claim is_ranking(after, digits, cell + 1)

  spec rank = digits[cell]
  prove every limit in 0..=cell + 1 { ranked_below(after, cell + 1, limit) == limit } by {
    ranked_alike(before, after, cell, if limit > rank { limit - 1 } else { limit }, limit)
  }

  ranked_alike(before, after, cell, rank, rank)
}

// Reading: a swap of neighbours moves one digit by 1, and the sum finds it.

// Whether no other cell ranks between these two.
spec fn are_neighbours(charges: Charges, a: Int, b: Int) -> Bool {
  every k in 0..size {
    k == a or k == b or is_below(charges, k, a) == is_below(charges, k, b)
  }
}

// Whether these are the digits that the readings would have if two cells traded places again.
spec fn undoes_swap(digits: Digits, readings: Charges, first: Int, second: Int) -> Bool {
  0 <= first < second < size
    and are_neighbours(readings, first, second)
    and (every cell in 0..size {
      cell == second or digits[cell] == emptier_before(readings, cell)
    })
    and digits[second]
      == emptier_before(readings, second) + if is_below(readings, first, second) { -1 } else { 1 }
}

proof fn counts_nearly_agree(xs: [u16], ys: [u16], x_limit: u16, y_limit: u16, at: Int) {
  require xs.size == ys.size, 0 <= at < xs.size
  require every i in 0..xs.size { i == at or (xs[i] < x_limit) == (ys[i] < y_limit) }
  claim xs.count(x => x < x_limit) - Int(xs[at] < x_limit)
    == ys.count(y => y < y_limit) - Int(ys[at] < y_limit)

  if at < xs.size - 1 {
    counts_nearly_agree(xs[..xs.size - 1], ys[..ys.size - 1], x_limit, y_limit, at)
  }
}

proof fn swap_moves_one_digit(value: Value, readings: Charges, first: Int, second: Int) {
  require 0 <= first < second < size, differs_only_at(write(value), readings, first, second)
  claim undoes_swap(codeword(value), readings, first, second)

  spec written = write(value)
  prove every cell in 0..size {
    if cell != second {
      emptier_before(readings, cell) == emptier_before(written, cell)
    }
  }

  counts_nearly_agree(
    written[..second],
    readings[..second],
    written[second],
    readings[second],
    first,
  )
}

proof fn sum_finds_the_swap(
  digits: Digits,
  value: Value,
  readings: Charges,
  first: Int,
  second: Int,
) {
  require is_codeword(digits, value), undoes_swap(digits, readings, first, second)
  claim read(readings) == :corrected(value)

  spec found = inversions(readings)
  spec has_risen = is_below(readings, first, second)
  prove neighbour(readings, second, has_risen) == first
  prove sum_of(found) == sum_of(digits) + if has_risen { weights[second] } else { -weights[second] }

  prove undo_swap(readings, found, sum_of(found) % modulus) == digits
}

proof fn no_swap_is_intact(value: Value, readings: Charges) {
  require has_no_swap(write(value), readings)
  claim read(readings) == :intact(value)

  prove every cell in 0..size { inversions(readings)[cell] == codeword(value)[cell] }
}

proof fn swap_is_corrected(value: Value, readings: Charges, first: Int, second: Int) {
  require 0 <= first < second < size, differs_only_at(write(value), readings, first, second)
  claim read(readings) == :corrected(value)

  swap_moves_one_digit(value, readings, first, second)
  sum_finds_the_swap(codeword(value), value, readings, first, second)
}

// The other way: a value has only one codeword, and its digits have only one order.

proof fn codeword_is_unique(a: Digits, b: Digits, value: Int) {
  require is_codeword(a, value), is_codeword(b, value)
  claim a == b

  // Each digit is a remainder of what the lower ones leave, and the prover finds the rest itself.
  prove a[4] == b[4]
  prove a[5] == b[5]
  prove a[6] == b[6]
  prove a[7] == b[7]
  prove a[8] == b[8]
}

// If the cells before this one rank alike, the ones below it are the emptiest few of them on both
// sides, so their number says which they are.
proof fn digit_fixes_rank(written: Charges, readings: Charges, cell: Int, first: Int, second: Int) {
  require 0 <= cell < size, 0 <= first <= second < size, are_neighbours(readings, first, second)
  require every b in 0..cell {
    every a in 0..b {
      (is_below(written, a, b) != is_below(readings, a, b)) == (a == first and b == second)
    }
  }

  require emptier_before(written, cell)
    == emptier_before(readings, cell)
      + if cell != second or first == second {
        0
      } else if is_below(readings, first, second) {
        -1
      } else {
        1
      }

  claim every a in 0..cell {
    (is_below(written, a, cell) != is_below(readings, a, cell)) == (a == first and cell == second)
  }
}

// With `first` the same as `second`, that's no swap.
proof fn digits_fix_order(written: Charges, readings: Charges, first: Int, second: Int) {
  require 0 <= first <= second < size, are_neighbours(readings, first, second)
  require every cell in 0..size {
    emptier_before(written, cell)
      == emptier_before(readings, cell)
        + if cell != second or first == second {
          0
        } else if is_below(readings, first, second) {
          -1
        } else {
          1
        }
  }

  claim differs_only_at(written, readings, first, second)

  prove every b in 0..size {
    every a in 0..b {
      (is_below(written, a, b) != is_below(readings, a, b)) == (a == first and b == second)
    }
  } by {
    digit_fixes_rank(written, readings, b, first, second)
  }
}

proof fn intact_has_no_swap(value: Value, readings: Charges) {
  require read(readings) == :intact(value)
  claim has_no_swap(write(value), readings)

  codeword_is_unique(inversions(readings), codeword(value), value)
  digits_fix_order(write(value), readings, 0, 0)
}

proof fn corrected_has_one_swap(value: Value, readings: Charges) {
  require read(readings) == :corrected(value)
  claim has_one_swap(write(value), readings)

  spec syndrome = sum_of(inversions(readings)) % modulus
  spec second = cell_of_weight[min(syndrome, modulus - syndrome)]
  spec first = neighbour(readings, second, syndrome < modulus / 2)
  if undo_swap(readings, inversions(readings), syndrome) is some(mended) {
    prove undoes_swap(mended, readings, first, second)
    prove sum_of(mended) % modulus == 0
    codeword_is_unique(mended, codeword(value), value)
    digits_fix_order(write(value), readings, first, second)
  }
}

// For block.stet, which works out many groups' digits at once.

internal proof fn digits_tell_if_intact(charges: Charges, digits: Digits) {
  require every cell in 0..size { digits[cell] == emptier_before(charges, cell) }
  claim is_screened(
    charges,
    number_of(digits) % (1 << 24),
    sum_of(digits) % modulus != 0 or number_of(digits) >= 1 << 24,
  )
}

internal proof fn ranks_give_the_charges(digits: Digits, value: Value, charges: Charges) {
  require is_codeword(digits, value)
  require every cell in 0..size { charges[cell] == levels[rank_among(digits, cell, size)] }
  claim charges == write(value)

  codeword_is_unique(digits, codeword(value), value)
}

internal proof fn flat_reads_as_zero(charges: Charges) {
  require is_flat(charges)
  claim read(charges) == :intact(0)
}

internal proof fn one_swap_is_not_faded(value: Value, readings: Charges) {
  require has_one_swap_at_most(write(value), readings)
  claim not is_faded(readings)

  spec written = write(value)
  prove every c in 0..size {
    every b in 0..c {
      every a in 0..b { not (readings[a] == readings[b] == readings[c]) }
    }
  } by {
    prove written[a] != written[b] and written[a] != written[c]
    prove (keeps_order(written, readings, a, b) and keeps_order(written, readings, b, a))
      or (keeps_order(written, readings, a, c) and keeps_order(written, readings, c, a))
  }
}
