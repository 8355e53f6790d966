import random
import ./demo/sample { letter }
import ./helpers { in_rank, swap_neighbours, words }

const wish = "We hope that the bees are well."

fn flatten(edit cells: [u16], first: Int, count: Int = 1) {
  cells[12 * first..12 * (first + count)].fill(300)
}

// Gives a group the cells of another value, which differs from its own in these bits.
fn overwrite(edit cells: [u16], index: Int, bits: Int) {
  :intact(value) = group.read(group_at(cells, index)) else panic("it's newly written")
  cells.chunk(index, 12).copy_from(group.write(value ^ bits))
}

fn report(message: [u8], spares: Spares, corrected: Size, repaired: Size, cost: Size) -> Decoded {
  Decoded {
    message,
    spares,
    corrected_groups: corrected,
    repaired_groups: repaired,
    highest_cost: cost,
  }
}

test "decoding undoes encoding" (message: List<u8>, spares: Spares) {
  expect decode(encode(message, spares)) == report(message, spares, 0, 0, 0)
}

test "a capsule has a group for each 3 bytes, 14 more, and each stripe's spares" {
  expect encode("", 0).size == 12 * 14
  expect encode(letter, 8).size == 12 * (58 + 14 + 8)
  expect encode(List.filled(699, u8(0)), 8).size == 12 * 255
  expect encode(List.filled(700, u8(0)), 8).size == 12 * (234 + 14 + 2 * 8)
}

test "the letter with 8 spares can lose its first or its last 8 groups" {
  var cells = encode(letter, 8)
  expect decode(cells) == report(letter, 8, 0, 0, 0)
  flatten(edit cells, each(0, cells.size / 12 - 8), 8)
  expect decode(cells) == report(letter, 8, 0, 8, 8)
}

test "a ninth lost group is too many, wherever they are" {
  var cells = encode(letter, 8)
  flatten(edit cells, each(0, 30, cells.size / 12 - 9), 9)
  expect decode(cells) fails :beyond_repair
}

test "wrong groups cost 2, flat ones 1, and swaps nothing" {
  var cells = encode(letter, 8)
  groups = cells.size / 12
  for index in 0..groups {
    if index == 0 or index == 30 or index == groups - 1 {
      overwrite(edit cells, index, 0x12_34_56)
    } else if index is 1 | 40 {
      flatten(edit cells, index)
    } else {
      swap_neighbours(edit cells, index, index % 11)
    }
  }

  expect decode(cells) == report(letter, 8, groups - 5, 5, 8)
}

test "the empty message with no spares survives a swap in every group" {
  var cells = encode("", 0)
  for index in 0..14 { swap_neighbours(edit cells, index, index % 11) }
  expect decode(cells) == report("", 0, 14, 0, 0)
}

test "the empty message with 128 spares can lose its first or its last 128 groups" {
  var cells = encode("", 128)
  flatten(edit cells, each(0, 14), 128)
  expect decode(cells) == report("", 128, 0, 128, 128)
}

test "flat groups are repaired in a message of zeros" {
  zeros = List.filled(300, u8(0))
  var cells = encode(zeros, 4)
  flatten(edit cells, 50, 4)
  expect decode(cells) == report(zeros, 4, 0, 4, 4)
}

test "a capsule that's flat, has no cells or is in the basic format is beyond repair" {
  expect decode(encode(letter, each(0, 8, 128)).map(_ => u16(300))) fails :beyond_repair
  expect decode([]) fails :beyond_repair
  expect decode(rankcode.encode(letter)) fails :beyond_repair
}

test "cells that don't make whole groups fail as they do in the basic format" {
  cells = encode(letter, 8)
  expect decode(cells[..cells.size - 1]) fails :partial_group
}

test "a failure says what's wrong" {
  expect "{Damaged.partial_group}" == "the cells don't make whole groups of 12"
  expect "{Damaged.beyond_repair}" == "the capsule is beyond repair"
}

test "a flat group costs 1 even if it held 0, which is how it would read" {
  message = "Letter 144134"  // This was found by a search.
  var cells = encode(message, 2)
  expect group_at(cells, 15) == group.write(0)
  flatten(edit cells, 15)
  expect decode(cells) == report(message, 2, 0, 1, 1)
}

test "a group that's flat at the highest charge costs 1" {
  var cells = encode(wish, 8)
  expect cells.size == 12 * 33
  cells.chunk(10, 12).fill(65_535)
  expect decode(cells) == report(wish, 8, 0, 1, 1)
}

test "a group isn't flat if its first or its last cell differs by 1, so it costs 2" {
  (cell, charge) = each((0, u16(301)), (11, u16(299)))
  var cells = encode(wish, 8)
  cells.chunk(10, 12).fill(300)
  cells[12 * 10 + cell] = charge
  expect decode(cells) == report(wish, 8, 0, 1, 2)
}

test "wrong spares can lose a message whose own groups are untouched" {
  var cells = encode(wish, 8)
  for index in 0..4 { cells.chunk(index, 12).copy_from(group.write(1)) }
  expect decode(cells) == report(wish, 8, 0, 4, 8)

  cells.chunk(4, 12).copy_from(group.write(1))
  expect decode(cells) fails :beyond_repair
}

test "a group that's corrected to another value counts as repaired, and not as corrected" {
  var cells = encode(letter, 2)
  overwrite(edit cells, 20, 1)
  swap_neighbours(edit cells, 20, 5)
  expect decode(cells) == report(letter, 2, 0, 1, 2)
}

test "groups that are wrong in different bytes still add up" {
  var cells = encode(letter, 2)
  overwrite(edit cells, 20, 0x01)
  overwrite(edit cells, 21, 0x01_00)
  expect decode(cells) fails :beyond_repair
}

test "the last group can give any wrong number of spares" {
  fresh = encode("pears", 8)
  for bits in 1..256 {
    var cells = copy fresh
    overwrite(edit cells, cells.size / 12 - 1, bits << 16)
    flatten(edit cells, 10, 6)
    expect decode(cells) == report("pears", 8, 0, 7, 8)
  }
}

test "draining, and a swap or a tie in every group, cost nothing" (message: List<u8>, seed: Int) {
  var rng = random.new(seed), cells = encode(message, 0), swapped = 0
  for index in 0..cells.size / 12 {
    order = in_rank(cells, index)
    var level = rng.below(3)
    for cell in reverse order {
      cells[cell] = u16(level)
      level += rng.between(1, 400)
    }

    // Of two cells that tie, the earlier counts as the fuller.
    place = rng.below(11)
    (fuller, emptier) = (order[place], order[place + 1])
    is_tie = rng.chance(0.5)
    if is_tie { cells[fuller] = cells[emptier] } else { cells.swap(fuller, emptier) }
    if not is_tie or emptier < fuller { swapped += 1 }
  }

  expect decode(cells) == report(message, 0, swapped, 0, 0)
}

// A group's cost, in the words of README.md.
fn model_cost(written: [u16], readings: [u16], index: Int) -> Int {
  charges = group_at(readings, index)
  reading = group.read(charges)
  if reading is :unreadable or charges.min() == charges.max() { return 1 }
  :intact(value) = group.read(group_at(written, index)) else panic("it's newly written")
  if reading == :intact(value) or reading == :corrected(value) { 0 } else { 2 }
}

fn harm(edit cells: [u16], index: Int, edit rng: random.Rng) {
  match rng.below(5) {
    0 => flatten(edit cells, index)
    1 => overwrite(edit cells, index, rng.between(1, 255) << (8 * rng.below(3)))
    2 => rng.shuffle(edit cells.chunk(index, 12))
    3 => for edit cell in cells.chunk(index, 12) { cell /= 20_000 }
    else => for _ in 0..rng.between(1, 3) { swap_neighbours(edit cells, index, rng.below(11)) }
  }
}

test "any damage gives the message and its true counts, until a stripe costs too much" (
  spares: Spares,
  seed: Int,
) {
  var rng = random.new(seed)
  message = rng.bytes(rng.below(1200))
  written = encode(message, spares)
  groups = written.size / 12
  var cells = copy written, order = List.filled_by(groups, index => index)

  // Half of the time, the damage goes for the bookkeeping first.
  if rng.chance(0.5) { order.reverse() } else { rng.shuffle(edit order) }
  var expected = report(message, spares, 0, 0, 0), costs = List.filled(groups.ceil_div(255), 0)
  limit = max(0, spares + rng.between(-2, 1))
  for index in order {
    harm(edit cells, index, edit rng)
    cost = model_cost(written, cells, index)
    if costs[index % costs.size] + cost > limit {
      cells.chunk(index, 12).copy_from(group_at(written, index))
      continue
    }

    costs[index % costs.size] += cost
    expected.highest_cost = max(expected.highest_cost, costs[index % costs.size])
    if cost > 0 { expected.repaired_groups += 1 }
    if cost == 0 and group.read(group_at(cells, index)) is :corrected(_) {
      expected.corrected_groups += 1
    }
  }

  if expected.highest_cost <= spares {
    expect decode(cells) == expected
  } else {
    expect decode(cells) fails :beyond_repair
  }
}

test "a run of lost groups is shared among the stripes" {
  var rng = random.new(3)
  message = rng.bytes(3000)
  var cells = encode(message, 32)
  expect cells.size == 12 * (1014 + 5 * 32)
  flatten(edit cells, each(0, 1, 500, 1014), 5 * 32)
  expect decode(cells) == report(message, 32, 0, 5 * 32, 32)
}

test "two stripes can lose 16 groups between them, but not 9 from one" {
  message = List.filled(700, u8(255))
  fresh = encode(message, 8)
  expect fresh.size == 12 * 264

  var even = copy fresh
  even[..12 * 16].fill(0)
  expect decode(even) == report(message, 8, 0, 16, 8)

  var lopsided = copy fresh
  for index in 0..=16 by 2 { lopsided.chunk(index, 12).fill(0) }
  expect decode(lopsided) fails :beyond_repair
}

const old_hint = "The key is under the pear tree."
const new_hint = "The key is under the gate post."

// Writes the new hint over some cells, and stops after this many of its 153 groups.
fn partly_rewritten(cells: [u16], groups: Int) -> List<u16> {
  encode(new_hint, 128)[..12 * groups] + cells[12 * groups..]
}

test "a rewrite that stops partway gives the old message, the new one or neither" {
  cells = encode(old_hint, 128)
  expect cells.size == 12 * 153
  expect decode(partly_rewritten(cells, 64)) == report(old_hint, 128, 0, 64, 128)
  expect decode(partly_rewritten(cells, 65)) fails :beyond_repair
  expect decode(partly_rewritten(cells, 85)) fails :beyond_repair
  expect decode(partly_rewritten(cells, 86)) == report(new_hint, 128, 0, 64, 128)
}

test "once every cell is erased, a rewrite gives the new message or none" {
  erased = List.filled(12 * 153, u16(0))
  groups = each(0..=153)
  cells = partly_rewritten(erased, groups)
  if groups <= 24 {
    expect decode(cells) fails :beyond_repair
  } else {
    expect decode(cells) == report(new_hint, 128, 0, 153 - groups, 153 - groups)
  }
}

test "noise is beyond repair" (groups: u8, levels: u8, seed: Int) {
  var rng = random.new(seed)
  cells = List.filled_by(24 * Int(groups), _ => u16(rng.between(0, levels)))
  expect decode(cells) fails :beyond_repair
}

// The basic format gives wrong answers for this message (tests/format.tests).
const numbers = words([-1, 0, -1, 42, 7])

fn expect_exact_or_refused(cells: [u16], message: [u8]) {
  decoded = decode(cells) catch e {
    expect e == :beyond_repair
    return
  }

  expect decoded.message == message
}

test "a group that's dropped or repeated, or a cut, never gives a wrong message" {
  cells = encode(numbers, each(0, 8))
  for at in 0..cells.size by 12 {
    expect_exact_or_refused(cells[..at] + cells[at + 12..], numbers)
    expect_exact_or_refused(cells[..at + 12] + cells[at..], numbers)
    expect_exact_or_refused(cells[..at], numbers)
  }
}

test "a missing group is only repaired once its place is filled with equal readings" {
  cells = encode(wish, 128)
  index = each(0..cells.size / 12)
  (before, after) = (cells[..12 * index], cells[12 * (index + 1)..])
  expect decode(before + after) fails :beyond_repair
  expect decode(before + List.filled(12, u16(0)) + after) == report(wish, 128, 0, 1, 1)
}

test "any two groups that have traded places are repaired" {
  fresh = encode(numbers, 8)
  for second in 0..fresh.size / 12 {
    for first in 0..second {
      var cells = copy fresh
      cells.chunk(first, 12).copy_from(group_at(fresh, second))
      cells.chunk(second, 12).copy_from(group_at(fresh, first))
      expect decode(cells) == report(numbers, 8, 0, 2, 4)
    }
  }
}

test "a message that spells out another capsule isn't taken for it, however it's cut" {
  message = bytes_for("pears", 2)
  cells = encode(message, each(0, 2))
  for end in 0..=cells.size by 12 {
    for start in 0..end by 12 { expect_exact_or_refused(cells[start..end], message) }
  }
}

test "a basic capsule is refused even if its message spells out most of a sturdy one" {
  bytes = bytes_for("pears", 8)
  var cells = rankcode.encode(bytes[..bytes.size - 9])
  expect decode(cells) fails :beyond_repair

  // Without the basic format's checksum, it's just a sturdy capsule that has lost three groups.
  flatten(edit cells, cells.size / 12 - 3, 3)
  expect decode(cells) == report("pears", 8, 0, 3, 3)
}

test "the basic decoder refuses a sturdy capsule" (message: List<u8>, spares: Spares) {
  expect rankcode.decode(encode(message, spares)) fails :bad_checksum
}
