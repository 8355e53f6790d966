// A second format, which spends some cells on repairing the groups that are lost.
//
//     cells = sturdy.encode("Open in 2077.", spares: 8)
//     decoded = sturdy.decode(cells.map(charge => charge / 100))
//
// The message is given a checksum (envelope.stet) and spare groups (stripes.stet), and each 3 bytes
// of that become a group of 12 cells (packing.stet), as they do in the basic format.
//
// A group that's unreadable or flat *costs* 1, and one that reads as another value costs 2. The
// message survives while no stripe costs more than the number of spares. What's proved of the two
// calls together is in sturdy_promises.stet.

pub module

must not panic

part sturdy_promises, proofs/sturdy

import ./envelope { label_from_end, trailer_from_end, trailer_groups }
import ./group { Reading }
import ./packing {
  bytes_per_group, group_at, number_at, set_value_at, stores, stores_first, value_at,
}
import ./rankcode
import ./reed_solomon
import ./stripes

// How many spare groups each stripe has, from 0 to 128.
pub type Spares = reed_solomon.Spares

pub data Decoded {
  message: List<u8>,
  spares: Spares,
  corrected_groups: Size,  // How many groups read rightly once a swap was undone.
  repaired_groups: Size,   // How many were unreadable, flat or wrong.
  highest_cost: Size,      // That of the worst stripe. The message is lost once it passes `spares`.
}

pub type Damaged =
  | partial_group  // The number of cells isn't a multiple of 12.
  | beyond_repair  // A stripe costs more than its spares, or the cells aren't a sturdy capsule.

Damaged is Shown {
  fn text(self) -> Text {
    match self {
      :partial_group => "{rankcode.Damaged.partial_group}"
      :beyond_repair => "the capsule is beyond repair"
    }
  }
}

// How some readings differ from a capsule. The fields mean what they do in `Decoded`.
data Tally { corrected_groups: Size, repaired_groups: Size, highest_cost: Size }

// Returns the charge to put in each cell. There's a group for each 3 bytes, 14 for the envelope's
// trailer, and `spares` for each stripe. A stripe has up to 255 groups, including its spares.
pub fn encode(message: [u8], spares: Spares) -> List<u16> {
  claim never panics
  claim terminates
  claim bytes_for(message, spares) returns _ and stores(result, bytes_for(message, spares))
  claim result.size % 12 == 0 and is_least_size(result.size / 12, message.size, spares)

  proof stripes_are_counted(message.size.ceil_div(3) + trailer_groups, spares)
  bytes = bytes_for(message, spares)
  var cells = List<u16>()
  cells.reserve(bytes.size / bytes_per_group * group.size)
  for index in 0..bytes.size / bytes_per_group {
    invariant cells.size == index * group.size and stores_first(cells, bytes, index)

    cells.extend(group.write(value_at(bytes, index)))
  }

  cells
}

// Recovers a message from a reading of each cell. Only their order within each group matters, so
// they can be on any scale.
pub fn decode(cells: [u16]) -> Decoded fails Damaged {
  claim never panics
  claim terminates
  claim (fails :partial_group) == (cells.size % 12 != 0)

  // A message only comes with true counts, from readings that are within repair of its capsule.
  claim if succeeds {
    is_confirmed(result, bytes_for(result.message, result.spares), readings_in(cells))
  }

  claim if rankcode.decode(cells) returns _ { fails :beyond_repair }

  // Readings that need no repair are accepted.
  claim if cells.size % 12 == 0
      and rankcode.decode(cells) fails
      and is_unharmed(spelled(readings_in(cells)), readings_in(cells)) {
    succeeds and is_opened(result, spelled(readings_in(cells)))
  }

  if cells.size % group.size != 0 { fail :partial_group }

  // A basic capsule can hold any groups but its last three, so it could pass for a damaged one.
  if is_basic_capsule(cells) { fail :beyond_repair }

  readings = read_groups(cells)
  bytes = spell(readings)
  if open_and_tally(bytes, readings) is some(decoded) { return decoded }

  // The last byte has the number of spares, but it may need repair itself. So each number is tried
  // on that byte, and on the rest only if the byte then agrees.
  is_lost = readings.map(reading => reading is :unreadable)
  for spares in 0..=reed_solomon.max_spares {
    if stripes.repair_last_byte(bytes, is_lost, spares) != u8(spares) { continue }
    repaired = stripes.repair(bytes, is_lost, spares) else continue
    if open_and_tally(repaired, readings) is some(decoded) { return decoded }
  }

  fail :beyond_repair
}

internal fn bytes_for(message: [u8], spares: Spares) -> List<u8> {
  claim never panics
  claim is_laid_out(result, message, spares)

  stripes.add_spares(envelope.wrap(message, spares), spares)
}

fn is_basic_capsule(cells: [u16]) -> Bool {
  _ = rankcode.decode(cells) catch _ { return false }
  true
}

fn read_groups(cells: [u16]) -> List<Reading> {
  claim result == readings_in(cells)

  var readings = List<Reading>()
  for index in 0..cells.size / group.size {
    invariant readings.size == index
      and every done in 0..index { readings[done] == reading_in(cells, done) }

    readings.push(read_group(group_at(cells, index)))
  }

  readings
}

// A flat group would read as an intact 0, and take two spares to repair in place of one.
fn read_group(charges: group.Charges) -> Reading {
  if group.reads_flat(charges) { :unreadable } else { group.read(charges) }
}

// Returns the bytes that the groups read as. An unreadable group gives zeros.
fn spell(readings: [Reading]) -> List<u8> {
  claim result == spelled(readings)

  var bytes = List.filled(readings.size * bytes_per_group, u8(0))
  for index, reading in readings {
    invariant every at in 0..bytes.size {
      bytes[at] == if at < 3 * index { byte_of(readings, at) } else { 0 }
    }

    if reading is :intact(value) | :corrected(value) { set_value_at(edit bytes, index, value) }
  }

  bytes
}

// Returns the message in these bytes, if it matches its checksum and the readings are within repair
// of its capsule. That capsule is worked out afresh, so nothing here trusts the repair.
fn open_and_tally(bytes: [u8], readings: [Reading]) -> Decoded? {
  claim if result is some(decoded) {
    is_confirmed(decoded, bytes_for(decoded.message, decoded.spares), readings)
  }

  claim if is_unharmed(bytes, readings) { result is some(decoded) and is_opened(decoded, bytes) }

  spares = try Spares.of(try bytes.last())
  message = try envelope.unwrap(try stripes.contents_of(bytes, spares))
  stored = bytes_for(message, spares)
  if stored.size != readings.size * bytes_per_group { return none }

  Tally { corrected_groups, repaired_groups, highest_cost } = try tally(stored, readings)
  if highest_cost > spares { return none }
  Decoded { message, spares, corrected_groups, repaired_groups, highest_cost }
}

// Compares each reading with the value that was stored. It returns none if there are no readings.
fn tally(stored: [u8], readings: [Reading]) -> Tally? {
  require stored.size == readings.size * bytes_per_group
  claim (result is none) == readings.is_empty()
  claim if result is some(found) {
    found.corrected_groups == corrected_before(stored, readings, readings.size)
      and found.repaired_groups == repaired_before(stored, readings, readings.size)
      and is_highest_cost(found.highest_cost, stored, readings)
  }

  claim if result is some(found) and costs_nothing(stored, readings) {
    found.repaired_groups == 0 and found.highest_cost == 0
  }

  var stripe_costs = List.filled(stripes.count(readings.size), 0)
  var corrected_groups = 0, repaired_groups = 0
  for index, reading in readings {
    invariant stripe_costs.size == stripes_in(readings.size)
    invariant every stripe in 0..stripe_costs.size {
      stripe_costs[stripe] == cost_before(stored, readings, stripe, index)
    }

    invariant corrected_groups == corrected_before(stored, readings, index)
    invariant repaired_groups == repaired_before(stored, readings, index)
    invariant if costs_nothing(stored, readings) {
      repaired_groups == 0 and every total in stripe_costs { total == 0 }
    }

    cost = cost_of(reading, value_at(stored, index))
    stripe_costs[index % stripe_costs.size] += cost
    if cost > 0 { repaired_groups += 1 } else if reading is :corrected(_) { corrected_groups += 1 }
  }

  Tally { corrected_groups, repaired_groups, highest_cost: try stripe_costs.max() }
}

fn cost_of(reading: Reading, stored: group.Value) -> Int {
  match reading {
    :intact(value) | :corrected(value) => if value == stored { 0 } else { 2 }
    :unreadable => 1
  }
}
