// The terms and lemmas behind group.stet's claims.

part of group

spec fn emptier_before(charges: Charges, cell: Int) -> Int {
  if cell < 0 or cell >= size { return 0 }
  limit = charges[cell]
  charges[..cell].count(charge => charge < limit)
}

spec fn are_distinct(charges: Charges) -> Bool {
  every a in 0..size {
    every b in 0..size { a == b or charges[a] != charges[b] }
  }
}

spec fn sum_of(d: Digits) -> Int {
  d[1]
    + 2 * d[2]
    + 6 * d[3]
    + 3 * d[4]
    + 4 * d[5]
    + 5 * d[6]
    + 7 * d[7]
    + 8 * d[8]
    + 9 * d[9]
    + 10 * d[10]
    + 11 * d[11]
}

spec fn number_of(d: Digits) -> Int {
  d[4] + 5 * (d[5] + 6 * (d[6] + 7 * (d[7] + 8 * (d[8] + 9 * (d[9] + 10 * (d[10] + 11 * d[11]))))))
}

spec fn is_codeword(digits: Digits, value: Int) -> Bool {
  (every cell in 0..size { digits[cell] <= cell })
    and sum_of(digits) % modulus == 0
    and number_of(digits) == value
}

// Writing: the ranks, and so the charges, have the inversions that the digits ask for.

spec fn ranked_below(ranks: Ranks, cells: Int, limit: Int) -> Int {
  if 0 <= cells <= lanes { ranks[..cells].count(rank => rank < limit) } else { 0 }
}

// Whether the first `cells` cells have the ranks 0 to `cells - 1`, in the order that the digits
// give.
spec fn is_ranking(ranks: Ranks, digits: Digits, cells: Int) -> Bool {
  1 <= cells <= size
    and (every limit in 0..=cells { ranked_below(ranks, cells, limit) == limit })
    and (every k in 0..cells { ranked_below(ranks, k, ranks[k]) == digits[k] })
    and (every a in 0..cells {
      every b in 0..cells { a == b or ranks[a] != ranks[b] }
    })
}

proof fn ranked_alike(before: Ranks, after: Ranks, cells: Int, limit: Int, new_limit: Int) {
  require 0 <= cells <= size, every k in 0..cells { (before[k] < limit) == (after[k] < new_limit) }
  claim ranked_below(before, cells, limit) == ranked_below(after, cells, new_limit)
}

proof fn slotting_extends_ranking(before: Ranks, after: Ranks, digits: Digits, cell: Int) {
  require 1 <= cell < size, digits[cell] <= cell, is_ranking(before, digits, cell)
  require after[cell] == digits[cell]
  require every k in 0..cell {
    after[k] == if before[k] >= digits[cell] { before[k] + 1 } else { before[k] }
  }

  claim is_ranking(after, digits, cell + 1)

  spec rank = digits[cell]
  prove every limit in 0..=cell + 1 { ranked_below(after, cell + 1, limit) == limit } by {
    ranked_alike(before, after, cell, if limit > rank { limit - 1 } else { limit }, limit)
  }

  ranked_alike(before, after, cell, rank, rank)
}

// Reading: a pair that's out of order moves one digit by at most 1, and the sum finds it.

proof fn digit_is_kept(written: Charges, readings: Charges, cell: Int) {
  require are_distinct(written), 0 <= cell < size
  require every k in 0..cell {
    keeps_order(written, readings, k, cell) and keeps_order(written, readings, cell, k)
  }

  claim emptier_before(readings, cell) == emptier_before(written, cell)
}

proof fn every_digit_is_kept(written: Charges, readings: Charges) {
  require are_distinct(written), is_in_order(written, readings)
  claim every cell in 0..size {
    emptier_before(readings, cell) == emptier_before(written, cell)
  }
}

proof fn counts_nearly_agree(xs: [u16], ys: [u16], x_limit: u16, y_limit: u16, at: Int) {
  require xs.size == ys.size, 0 <= at < xs.size
  require every i in 0..xs.size { i == at or (xs[i] < x_limit) == (ys[i] < y_limit) }
  claim xs.count(x => x < x_limit) - Int(xs[at] < x_limit)
    == ys.count(y => y < y_limit) - Int(ys[at] < y_limit)

  if at < xs.size - 1 {
    counts_nearly_agree(xs[..xs.size - 1], ys[..ys.size - 1], x_limit, y_limit, at)
  }
}

proof fn one_digit_may_move(written: Charges, readings: Charges, first: Int, second: Int) {
  require are_distinct(written), is_in_order_but(written, readings, first, second)
  claim -1 <= emptier_before(readings, second) - emptier_before(written, second) <= 1
  claim every cell in 0..size {
    if cell != second {
      emptier_before(readings, cell) == emptier_before(written, cell)
    }
  } by {
    if cell != second { digit_is_kept(written, readings, cell) }
  }

  counts_nearly_agree(
    written[..second],
    readings[..second],
    written[second],
    readings[second],
    first,
  )
}

proof fn codeword_decodes(digits: Digits, value: Value) {
  require is_codeword(digits, value)
  claim decode(digits) == :intact(value)
}

proof fn moved_digit_decodes(written: Digits, value: Value, digits: Digits, moved: Int) {
  require is_codeword(written, value), 1 <= moved < size
  require every cell in 0..size { cell == moved or digits[cell] == written[cell] }
  require digits[moved] == written[moved] + 1 or digits[moved] + 1 == written[moved]
  claim decode(digits) == :corrected(value)
}

proof fn near_codeword_decodes(written: Digits, value: Value, digits: Digits, moved: Int) {
  require is_codeword(written, value), 1 <= moved < size
  require every cell in 0..size { cell == moved or digits[cell] == written[cell] }
  require -1 <= digits[moved] - written[moved] <= 1
  claim decode(digits) == :intact(value) or decode(digits) == :corrected(value)

  if digits[moved] != written[moved] { moved_digit_decodes(written, value, digits, moved) }
}
