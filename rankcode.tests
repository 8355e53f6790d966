import crc
import random
import ./helpers { in_rank, postcard, swap_neighbours }
import ./sturdy

test "decoding undoes encoding" (message: List<u8>) {
  expect decode(encode(message)) == Decoded { message, corrected_groups: 0 }
}

test "a message takes 4 cells a byte, and 36 to 44 more" {
  expect ["", "a", "ab", "abc", "abcd"].map(text => encode(text).size) == [36, 48, 48, 48, 60]
}

test "each group holds three bytes, lowest first" {
  expect encode([1, 2, 3])[..12] == group.write(0x03_02_01)
}

test "any draining that keeps each group in order keeps the message" (
  message: List<u8>,
  seed: Int,
) {
  var rng = random.new(seed), cells = encode(message)
  for index in 0..cells.size / 12 {
    // From the emptiest up, each cell keeps any amount that's more than the one below it kept.
    var least = 0
    for cell in reverse in_rank(cells, index) {
      kept = rng.between(least, if rng.chance(0.5) { least } else { Int(cells[cell]) })
      cells[cell] = u16(kept)
      least = kept + 1
    }
  }

  expect decode(cells) == Decoded { message, corrected_groups: 0 }
}

test "a swap in every group at once is corrected" (message: List<u8>, seed: Int) {
  var rng = random.new(seed), cells = encode(message)
  groups = cells.size / 12
  for index in 0..groups { swap_neighbours(edit cells, index, rng.below(11)) }
  expect decode(cells) == Decoded { message, corrected_groups: groups }
}

test "two swaps in any one group are refused, unless they cancel" {
  fresh = encode(postcard)
  var refusals = Set<Text>()
  for index in 0..fresh.size / 12 {
    for first in 0..11 {
      for second in 0..11 {
        if first == second { continue }
        var cells = copy fresh
        swap_neighbours(edit cells, index, first)
        swap_neighbours(edit cells, index, second)
        _ = decode(cells) catch e {
          expect e == :unreadable_group(index) or e == :bad_checksum
          refusals.add(if e is :bad_checksum { "checksum" } else { "group" })
          continue
        }

        panic("swaps at {first} and {second} in group {index} were accepted")
      }
    }
  }

  // Both defences were needed.
  expect refusals.size == 2
}

test "heavy damage never gives a wrong message" (message: List<u8>, swaps: u8, seed: Int) {
  var rng = random.new(seed), cells = encode(message)
  for _ in 0..swaps {
    swap_neighbours(edit cells, rng.below(cells.size / 12), rng.below(11))
  }

  decoded = decode(cells) catch _ { return }
  expect decoded.message == message
}

test "cells that have drained flat are refused" {
  cells = encode(each("", postcard)).map(_ => u16(0))
  expect decode(cells) fails :bad_checksum
}

test "cells that are flat at a different charge in each group are refused" {
  expect decode(List.filled_by(36, cell => u16(cell / 12))) fails :bad_checksum
}

test "a flat group is taken for three zeros, which is only right if it held them" {
  message = concat(["abc", [0, 0, 0], "def"])
  var lucky = encode(message)
  lucky.chunk(1, 12).fill(65_535)
  expect decode(lucky) == Decoded { message, corrected_groups: 0 }
  expect sturdy.decode(lucky) fails :beyond_repair

  var unlucky = encode(message)
  unlucky.chunk(0, 12).fill(65_535)
  expect decode(unlucky) fails :bad_checksum
}

test "a trailer has faded if three cells read the same in one of its groups" {
  var cells = encode("a")
  expect not has_faded_trailer(cells)

  index = each(0..4)
  cells[12 * index + 4] = cells[12 * index]
  expect not has_faded_trailer(cells)

  cells[12 * index + 11] = cells[12 * index]
  expect has_faded_trailer(cells) == (index > 0)
}

// Returns 9 bytes that have a checksum of 0 once zeros have brought them up to `size`. Zeros alone
// have that only at about 4 GiB (frame.tests), so these stand in for a capsule that's too large to
// test. They're found by running the CRC backward from its end.
fn unlucky_start(size: Size) -> List<u8> {
  var register = ~u64(0)
  for _ in 0..8 * size {
    register = if register >> 63 == 1 {
      ((register ^ 0xc96c_5795_d787_0f42) << 1) | 1
    } else {
      register << 1
    }
  }

  start = concat([(~register).le_bytes(), [0]])
  expect crc.crc64(0, start + List.filled(size - start.size, u8(0))) == 0
  start
}

// Returns a message whose frame would be sound if all but its first three groups read as zeros.
fn unlucky_message(text: [u8]) -> List<u8> {
  concat([unlucky_start(9 + text.size.round_up(3) + 1), text])
}

test "groups that have drained away don't pass for zeros, though a cell has some charge left" {
  var cells = encode(unlucky_message(postcard))
  cells[36..].fill(0)
  cells[each(36, cells.size - 12, cells.size - 11)] = 1
  expect decode(cells) fails :bad_checksum
}

// Each group is left at some floor, with two cells that may be just above it.
test "groups that have all but drained away are refused" (text: List<u8>, seed: Int) {
  var rng = random.new(seed)
  var cells = encode(unlucky_message(text))
  for start in 36..cells.size by 12 {
    cells[start..start + 12].fill(u16(rng.below(3)))
    for cell in start..start + 2 { cells[cell] += u16(rng.below(2)) }
  }

  expect decode(cells) fails :bad_checksum
}

test "a message whose checksum really is 0 survives a tie in every group" (seed: Int) {
  var rng = random.new(seed)
  zeros = 3 * rng.below(10)
  message = unlucky_message(List.filled(zeros, u8(0)))
  var cells = encode(message)
  expect group.read(group_at(cells, cells.size / 12 - 1)) == :intact(0)
  for index in 0..cells.size / 12 {
    order = in_rank(cells, index)
    place = rng.below(11)
    cells[order[place]] = cells[order[place + 1]]
  }

  expect decode(cells).message == message
}

test "cells that are cut short anywhere are refused" {
  cells = encode(postcard)
  for size in 0..cells.size {
    if size % 12 == 0 {
      expect decode(cells[..size]) fails :bad_checksum
    } else {
      expect decode(cells[..size]) fails :partial_group
    }
  }
}

test "groups that have traded places are refused" {
  cells = encode(postcard)
  expect decode(cells[12..24] + cells[..12] + cells[24..]) fails :bad_checksum
}

test "a failure says what's wrong" {
  expect "{Damaged.partial_group}" == "the cells don't make whole groups of 12"
  expect "{Damaged.unreadable_group(7)}" == "group 7 has more damage than one swap"
  expect "{Damaged.bad_checksum}" == "the message doesn't match its checksum"
}

test "each size up to a few blocks encodes as it does one group at a time" {
  var rng = random.new(1)
  message = rng.bytes(300)
  for size in 0..=300 {
    expect encode(message[..size]) == plain_encode(message[..size])
  }
}

// Generated messages seldom fill a block, so this draws sizes that fill several.
test "a long, worn message decodes as it does one group at a time" (seed: Int) {
  var rng = random.new(seed)
  var cells = encode(rng.bytes(rng.below(500)))
  groups = cells.size / 12
  for _ in 0..rng.below(30) {
    swap_neighbours(edit cells, rng.below(groups), rng.below(11))
  }

  expect_same_decoding(cells)
}

fn expect_same_decoding(cells: [u16]) {
  plain = plain_decode(cells) catch e {
    _ = decode(cells) catch found {
      expect found == e
      return
    }

    panic("it should have failed, since {e}")
  }

  expect decode(cells) == plain
}

test "across jobs and stretches, every swap is counted and the first lost group is named" {
  set_time_limit(120s)

  var rng = random.new(2)
  message = rng.bytes(3 * 18 * groups_per_job + 100)
  var cells = encode(message)
  expect cells == plain_encode(message)

  // The first and the last group of each job.
  edges = List
    .filled_by(cells.size / 12, index => index)
    .filter(index => (index + 1) % groups_per_job <= 1)
  for index in edges { swap_neighbours(edit cells, index, rng.below(11)) }
  expect decode(cells) == Decoded { message, corrected_groups: edges.size }

  // This order has a sum of 12, which no swap explains.
  lost: [u16; 12] = [12, 10, 9, 11, 8, 7, 6, 5, 4, 3, 2, 1]
  for index in [
    cells.size / 12 - 1,
    17 * groups_per_job,
    3 * groups_per_job - 1,
    groups_per_job,
    0,
  ] {
    cells.chunk(index, 12).copy_from(lost)
    expect decode(cells) fails :unreadable_group(index)
  }
}
