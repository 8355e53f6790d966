const letter = "To whoever opens this: we planted the pear tree by the gate, so the fruit is yours. We hope that the bees are well, that the river is clean, and that you still write letters."

// The cells of a group, from the fullest to the emptiest.
fn in_rank(cells: [u16], index: Int) -> List<Int> {
  List.filled_by(12, cell => index * 12 + cell).sorted_by(cell => -Int(cells[cell]))
}

fn swap_neighbours(edit cells: [u16], index: Int, place: Int) {
  order = in_rank(cells, index)
  cells.swap(order[place], order[place + 1])
}

fn flatten(edit cells: [u16], first: Int, count: Int = 1) {
  cells[12 * first..12 * (first + count)].fill(300)
}

// Gives a group the cells of another value, which differs from its own in these bits.
fn overwrite(edit cells: [u16], index: Int, bits: Int) {
  :intact(value) = group.read(group_at(cells, index)) else panic("it's newly written")
  cells.chunk(index, 12).copy_from(group.write(value ^ bits))
}

fn report(message: [u8], spares: Spares, corrected: Size, repaired: Size, cost: Size) -> Decoded {
  Decoded {
    message,
    spares,
    corrected_groups: corrected,
    repaired_groups: repaired,
    highest_cost: cost,
  }
}

test "decoding undoes encoding" (message: List<u8>, spares: Spares) {
  expect decode(encode(message, spares)) == report(message, spares, 0, 0, 0)
}

test "a capsule has a group for each 3 bytes, 14 more, and each stripe's spares" {
  expect encode("", 0).size == 12 * 14
  expect encode(letter, 8).size == 12 * (58 + 14 + 8)
  expect encode(List.filled(699, u8(0)), 8).size == 12 * 255
  expect encode(List.filled(700, u8(0)), 8).size == 12 * (234 + 14 + 2 * 8)
}

test "the letter with 8 spares can lose its first or its last 8 groups" {
  var cells = encode(letter, 8)
  expect decode(cells) == report(letter, 8, 0, 0, 0)
  flatten(edit cells, each(0, cells.size / 12 - 8), 8)
  expect decode(cells) == report(letter, 8, 0, 8, 8)
}

test "a ninth lost group is too many, wherever they are" {
  var cells = encode(letter, 8)
  flatten(edit cells, each(0, 30, cells.size / 12 - 9), 9)
  expect decode(cells) fails :beyond_repair
}

test "wrong groups cost 2, flat ones 1, and swaps nothing" {
  var cells = encode(letter, 8)
  groups = cells.size / 12
  for index in 0..groups {
    if index == 0 or index == 30 or index == groups - 1 {
      overwrite(edit cells, index, 0x12_34_56)
    } else if index is 1 | 40 {
      flatten(edit cells, index)
    } else {
      swap_neighbours(edit cells, index, index % 11)
    }
  }

  expect decode(cells) == report(letter, 8, groups - 5, 5, 8)
}

test "the empty message with no spares survives a swap in every group" {
  var cells = encode("", 0)
  for index in 0..14 { swap_neighbours(edit cells, index, index % 11) }
  expect decode(cells) == report("", 0, 14, 0, 0)
}

test "the empty message with 128 spares can lose its first or its last 128 groups" {
  var cells = encode("", 128)
  flatten(edit cells, each(0, 14), 128)
  expect decode(cells) == report("", 128, 0, 128, 128)
}

test "flat groups are repaired in a message of zeros" {
  zeros = List.filled(300, u8(0))
  var cells = encode(zeros, 4)
  flatten(edit cells, 50, 4)
  expect decode(cells) == report(zeros, 4, 0, 4, 4)
}

test "a capsule that's flat, has no cells or is in the basic format is beyond repair" {
  expect decode(encode(letter, each(0, 8, 128)).map(_ => u16(300))) fails :beyond_repair
  expect decode([]) fails :beyond_repair
  expect decode(rankcode.encode(letter)) fails :beyond_repair
}

test "cells that don't make whole groups fail as they do in the basic format" {
  cells = encode(letter, 8)
  expect decode(cells[..cells.size - 1]) fails :partial_group
}

test "a failure says what's wrong" {
  expect "{Damaged.partial_group}" == "the cells don't make whole groups of 12"
  expect "{Damaged.beyond_repair}" == "the capsule is beyond repair"
}
