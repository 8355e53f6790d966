// The terms and lemmas behind block.stet's claims.

part of block

// One group's charges.
spec fn column(rows: Rows, k: Int) -> group.Charges {
  require 0 <= k < groups
  claim every cell in 0..group.size { result[cell] == rows[cell][k] }

  [
    rows[0][k],
    rows[1][k],
    rows[2][k],
    rows[3][k],
    rows[4][k],
    rows[5][k],
    rows[6][k],
    rows[7][k],
    rows[8][k],
    rows[9][k],
    rows[10][k],
    rows[11][k],
  ]
}

// One group's digits.
spec fn lane(digits: Digits, k: Int) -> group.Digits {
  require 0 <= k < groups
  claim every cell in 0..group.size { result[cell] == digits[cell][k] }

  [
    u8(digits[0][k]),
    u8(digits[1][k]),
    u8(digits[2][k]),
    u8(digits[3][k]),
    u8(digits[4][k]),
    u8(digits[5][k]),
    u8(digits[6][k]),
    u8(digits[7][k]),
    u8(digits[8][k]),
    u8(digits[9][k]),
    u8(digits[10][k]),
    u8(digits[11][k]),
  ]
}

spec fn sum_before(digits: Digits, k: Int, end: Int) -> Int {
  require 0 <= k < groups, 0 <= end <= group.size

  if end == 0 {
    0
  } else {
    sum_before(digits, k, end - 1) + weights[end - 1] * digits[end - 1][k]
  }
}

// Counts the cells along each row in turn.
spec fn nth(rows: Rows, at: Int) -> u16 {
  if 0 <= at < cells { rows[at / groups][at % groups] } else { 0 }
}

// Where a cell came from, once pairs have been dealt into two piles or three.
spec fn dealt_from(at: Int, piles: Int) -> Int {
  if piles == 2 {
    at % 192 / 2 * 4 + at / 192 * 2 + at % 2
  } else {
    at % 128 / 2 * 6 + at / 128 * 2 + at % 2
  }
}

// Where a cell came from, once two piles or three have been merged.
spec fn merged_from(at: Int, piles: Int) -> Int {
  if piles == 2 { at % 2 * 192 + at / 2 } else { at % 3 * 128 + at / 3 }
}
