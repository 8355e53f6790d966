// Follows megabytes through their lifetimes, and compares every cell and every outcome with plain
// loops. test/compare.sh runs it.
import crc
import random
import rankcode { Damaged }
import rankcode/capsule { Capsule, Floor, Leak }
import rankcode/group

type Outcome = recovered(Int) | refused(Damaged)

// There's one for each spread. They lie below the levels, on one and among them.
const floors: [Floor; 5] = [3000, 1, 40_001, 5154, 7000]

fn main() {
  check_fixed_numbers()
  for seed, spread in [0.01, 0.0, 0.002, 0.03, 1.0] {
    var rng = random.new(seed)
    message = rng.bytes((1 << 20) + seed)
    cells = rankcode.encode(message)
    for index in 0..message.size / 3 {
      value = Int(message[3 * index])
        + 256 * Int(message[3 * index + 1])
        + 65_536 * Int(message[3 * index + 2])
      if rankcode.group_at(cells, index) != group.write(value) {
        panic("group {index} is miswritten")
      }
    }

    for floor in [0, floors[seed]] {
      follow(
        cells,
        Leak { spread, seed, floor },
        readings => check_decoding(message, cells, readings),
      )
    }
  }

  // These charges aren't levels, so the capsule keeps them another way.
  var rng = random.new(9)
  charges = List.filled_by(1_000_003, _ => u16(rng.below(65_536)))
  for floor in [u16(0), 3001, 65_535] {
    follow(charges, Leak { half_life: 33.3, floor }, _ => {})
  }
}

// These never change, on any processor or any number of cores. The first is of the stored format,
// as in tests/format.tests.
fn check_fixed_numbers() {
  cells = rankcode.encode(List.filled_by(1 << 20, at => u8.wrap(at * at / 7 + at)))
  if checksum_of(cells) != 0x6edc_c35f_55d4_e330 { panic("a megabyte's cells have changed") }

  capsule = Capsule.new(cells, Leak { seed: 2077 })
  if checksum_of(capsule.read_after(10.0)) != 0x39a2_3061_7c1f_0d53
      or checksum_of(capsule.read_after(60.0)) != 0xa2be_3db4_abd2_2d3f {
    panic("a seed's readings have changed")
  }
}

fn checksum_of(cells: [u16]) -> u64 {
  crc.crc64(0, cells.flat_map(cell => copy cell.le_bytes()[..]))
}

fn follow(cells: [u16], leak: Leak, check: fn([u16])) {
  capsule = Capsule.new(copy cells, leak)
  rates = plain_rates(cells.size, leak)
  for years in [0.0, 0.3, 10.0, 20.0, 47.5, 60.0, 70.0, 100.0, 250.0] {
    readings = capsule.read_after(years)
    half_lives = F32(years / leak.half_life)
    for cell, written in cells {
      if F32(readings[cell])
          != plain_reading(written, leak.floor, (-half_lives * rates[cell]).exp2()) {
        panic("cell {cell} is misread after {years} years of {leak}")
      }
    }

    check(readings)
  }
}

fn plain_reading(written: u16, floor: Floor, fraction: F32) -> F32 {
  if written < floor { return F32(written) }
  (F32(written - floor) * fraction).round() + F32(floor)
}

fn plain_rates(count: Size, leak: Leak) -> List<F32> {
  var rng = random.new(leak.seed), rates = List<F32>()
  while rates.size < count {
    (first, second) = rng.normal32_pair()
    rates.extend([(F32(leak.spread) * first).exp(), (F32(leak.spread) * second).exp()])
  }

  rates
}

fn check_decoding(message: [u8], cells: [u16], readings: [u16]) {
  expected = plain_outcome(cells, readings)
  decoded = rankcode.decode(readings) catch e {
    if expected != :refused(e) { panic("expected {expected}, but {e}") }
    return
  }

  if expected != :recovered(decoded.corrected_groups) or decoded.message != message {
    panic("expected {expected}, but {decoded.corrected_groups} groups were corrected")
  }
}

fn plain_outcome(cells: [u16], readings: [u16]) -> Outcome {
  var corrected = 0, is_changed = false
  for index in 0..readings.size / group.size {
    reading = group.read(rankcode.group_at(readings, index))
    if reading is :corrected(_) { corrected += 1 }
    match reading {
      :intact(value) | :corrected(value) =>
        is_changed |= group.write(value) != rankcode.group_at(cells, index)
      :unreadable => return :refused(:unreadable_group(index))
    }
  }

  if is_changed { :refused(:bad_checksum) } else { :recovered(corrected) }
}
