// Helpers that the tests of several modules share.

import crc
import ./group

// A message that's shorter than the demo's letter, for tests that try every group of it.
pub const postcard = "To whoever opens this: we hope that the bees are well."

// Lists the cells of one group, from the fullest to the emptiest.
pub fn in_rank(cells: [u16], index: Int = 0) -> List<Int> {
  List.filled_by(12, cell => index * 12 + cell).sorted_by(cell => -Int(cells[cell]))
}

// Makes the cell at a place in a group's order trade charges with the next emptier one.
pub fn swap_neighbours(edit cells: [u16], index: Int, place: Int) {
  order = in_rank(cells, index)
  cells.swap(order[place], order[place + 1])
}

// Writes a group for each value.
pub fn cells_for(values: [group.Value]) -> List<u16> {
  values.flat_map(value => copy group.write(value)[..])
}

// Returns 8 bytes for each number, lowest first.
pub fn words(numbers: [Int]) -> List<u8> { numbers.flat_map(n => copy u64.wrap(n).le_bytes()[..]) }

// A message that's the same in every version, for tests that compare with fixed numbers.
pub fn fixed_message(size: Size) -> List<u8> {
  List.filled_by(size, at => u8.wrap(at * at / 7 + at))
}

pub fn checksum_of(cells: [u16]) -> u64 {
  crc.crc64(0, cells.flat_map(cell => copy cell.le_bytes()[..]))
}
