// How a capsule's bytes lie in its cells. Both stored formats rest on this file.
//
// Each 3 bytes make a value, lowest byte first, and each value is written as a group of 12 cells
// (group.stet). The groups follow one another with nothing between them.

import ./group { Charges, Value }

pub const bytes_per_group = 3

// Returns the cells of one group, counting from 0.
pub inline fn group_at(cells: [u16], index: Size) -> Charges {
  require index < cells.size / group.size
  claim every cell in 0..group.size { result[cell] == cells[index * group.size + cell] }
  claim result == group.charges_at(cells, index)

  var charges = [u16(0); group.size]
  charges.copy_from(cells[index * group.size..(index + 1) * group.size])
  charges
}

// Returns the value that one group's bytes make.
pub inline fn value_at(bytes: [u8], index: Size) -> Value {
  require index < bytes.size / bytes_per_group
  claim result == number_at(bytes, index)

  at = index * bytes_per_group
  Int(bytes[at]) + Int(bytes[at + 1]) * 256 + Int(bytes[at + 2]) * 65_536
}

// Sets one group's bytes to those of a value, which is the reverse of `value_at`.
pub inline fn set_value_at(edit bytes: [u8], index: Size, value: Value) {
  require index < bytes.size / bytes_per_group
  claim number_at(bytes, index) == value

  bytes.chunk(index, bytes_per_group).copy_from(u32(value).le_bytes()[..bytes_per_group])
}

// The number that a group's three bytes make, lowest first. It's 0 if there's no such group.
pub spec fn number_at(bytes: [u8], index: Int) -> Int {
  if index < 0 or index >= bytes.size / 3 { return 0 }
  bytes[3 * index] + 256 * bytes[3 * index + 1] + 65_536 * bytes[3 * index + 2]
}

// Whether these are the cells that are written for those bytes.
pub spec fn stores(cells: [u16], bytes: [u8]) -> Bool {
  cells.size == bytes.size / 3 * 12 and stores_first(cells, bytes, bytes.size / 3)
}

pub spec fn stores_first(cells: [u16], bytes: [u8], groups: Int) -> Bool {
  every index in 0..groups {
    group.charges_at(cells, index) == group.write(number_at(bytes, index))
  }
}
