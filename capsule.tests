import random
import ./demo/sample { letter }
import ./helpers { checksum_of, fixed_message, postcard }
import ./rankcode
import ./sturdy

test "a new capsule reads as it was written" (cells: List<u16>, leak: Leak) {
  expect Capsule.new(cells, leak).read_after(0.0) == cells
}

test "with no spread, each half-life halves every charge" {
  capsule = Capsule.new([60_000, 1000, 7], Leak { half_life: 4.0, spread: 0.0 })
  expect capsule.read_after(8.0) == [15_000, 250, 2]
  expect capsule.read_after(2.0) == [42_426, 707, 5]
}

test "each half-life halves the gap between a charge and the floor" {
  capsule = Capsule.new([60_000, 30_720, 9000], Leak { spread: 0.0, floor: 1000 })
  expect capsule.read_after(0.0) == [60_000, 30_720, 9000]
  expect capsule.read_after(10.0) == [30_500, 15_860, 5000]
  expect capsule.read_after(30.0) == [8375, 4715, 2000]
  expect capsule.read_after(1000.0) == [1000, 1000, 1000]
}

test "the gap above a high floor is rounded as any charge is" {
  capsule = Capsule.new([65_535, 50_000, 40_002], Leak { spread: 0.0, floor: 40_001 })
  expect capsule.read_after(5.0) == [58_056, 47_071, 40_002]
  expect capsule.read_after(30.0) == [43_193, 41_251, 40_001]
}

test "a cell at or below the floor keeps its charge" {
  years = each(0.0, 10.0, 1000.0, F64.max_value())
  expect Capsule.new([0, 999, 1000], Leak { floor: 1000 }).read_after(years) == [0, 999, 1000]

  cells = rankcode.encode(postcard)
  expect Capsule.new(cells, Leak { floor: each(60_000, 65_535) }).read_after(years) == cells
}

test "in the end, each cell has just its trapped charge" (
  cells: List<u16>,
  seed: Int,
  floor: Floor,
) {
  capsule = Capsule.new(cells, Leak { spread: 1.0, seed, floor })
  expect capsule.read_after(F64.max_value()) == cells.map(charge => min(charge, floor))
}

test "no cell gains charge" (cells: List<u16>, leak: Leak, a: Years, b: Years) {
  capsule = Capsule.new(cells, leak)
  earlier = capsule.read_after(min(a, b))
  later = capsule.read_after(max(a, b))
  for cell, written in cells { expect written >= earlier[cell] >= later[cell] }
}

test "extreme leaks drain everything or nothing" {
  longest = F64.max_value()
  sieve = Capsule.new([65_535, 1, 0], Leak { half_life: 5e-324, spread: 1.0 })
  expect sieve.read_after(0.0) == [65_535, 1, 0]
  expect sieve.read_after(longest) == [0, 0, 0]
  vault = Capsule.new([65_535, 1, 0], Leak { half_life: longest, spread: 1.0 })
  expect vault.read_after(1e9) == [65_535, 1, 0]
}

test "the seed decides the rates" {
  cells = rankcode.encode(postcard)
  first = Capsule.new(cells, Leak { seed: 1 }).read_after(20.0)
  expect Capsule.new(cells, Leak { seed: 1 }).read_after(20.0) == first
  expect Capsule.new(cells, Leak { seed: 2 }).read_after(20.0) != first
}

// The plain simulation below would change along with `random`, whose documentation lets the last
// digits of its normal numbers change. These numbers wouldn't, and experiments rely on them.
test "a seed reads as it always has" {
  capsule = Capsule.new(rankcode.encode("")[..12], Leak { seed: 7 })
  expect capsule.read_after(10.0)
    == [5052, 23_758, 12_313, 29_843, 19_420, 2594, 6201, 3178, 15_684, 7858, 9864, 4081]
  expect capsule.read_after(60.0) == [161, 706, 389, 909, 643, 84, 180, 93, 544, 244, 313, 136]

  uneven = Capsule.new([65_535, 40_000, 1000, 7, 0], Leak { half_life: 3.0, spread: 1.0, seed: -1 })
  expect uneven.read_after(2.5) == [21_788, 6971, 408, 6, 0]
}

// There are enough cells here that a change in the rates' last digits would move some reading.
test "a seed reads as it always has, across several jobs" {
  capsule = Capsule.new(rankcode.encode(fixed_message(10_001)), Leak { seed: 2077 })
  expect checksum_of(capsule.read_after(10.0)) == 0xe3c0_4232_2b76_5b44
  expect checksum_of(capsule.read_after(60.0)) == 0x7a66_dc03_0151_8212
}

test "a cell's rate doesn't depend on the other cells" (
  first: List<u16>,
  rest: List<u16>,
  seed: Int,
) {
  whole = Capsule.new(first + rest, Leak { seed }).read_after(10.0)
  expect Capsule.new(first, Leak { seed }).read_after(10.0) == whole[..first.size]

  blanked = Capsule.new(first.map(_ => u16(0)) + rest, Leak { seed }).read_after(10.0)
  expect blanked[first.size..] == whole[first.size..]
}

test "the readings show the half-life and the spread that were asked for" {
  capsule = Capsule.new(List.filled(10_001, u16(60_000)), Leak { half_life: 7.0, spread: 0.05 })

  // After one half-life, a cell has halved as many times as its rate.
  logs = capsule.read_after(7.0).map(charge => (60_000.0 / F64(charge)).log2().ln())
  var sum = 0.0, squares = 0.0
  for log in logs {
    sum += log
    squares += log * log
  }

  // Both margins are about four standard errors.
  expect (sum / 10_001.0).abs() < 0.002
  expect ((squares / 10_001.0).sqrt() - 0.05).abs() < 0.0015
}

test "a postcard outlasts every threshold, is corrected as it wears, and at last is refused" {
  cells = rankcode.encode(postcard)
  capsule = Capsule.new(cells)

  // At 40 years, the fullest cell holds less than the emptiest was given.
  faded = capsule.read_after(40.0)
  expect faded.all(charge => cells.all(written => charge < written))
  expect rankcode.decode(faded) == rankcode.Decoded { message: postcard, corrected_groups: 0 }

  worn = rankcode.decode(capsule.read_after(95.0))
  expect worn.message == postcard.bytes and worn.corrected_groups > 0

  expect rankcode.decode(capsule.read_after(150.0)) fails _
}

test "at no age is a wrong message returned" (message: List<u8>, seed: Int) {
  capsule = Capsule.new(rankcode.encode(message), Leak { spread: 0.03, seed })
  for decade in 0..=20 {
    decoded = rankcode.decode(capsule.read_after(10.0 * F64(decade))) catch _ {
      expect decade > 1
      continue
    }

    expect decoded.message == message
  }
}

// A floor above some of the levels leaves those cells in order, while all of the others tie.
test "at no floor is a wrong message returned" (message: List<u8>, seed: Int) {
  var rng = random.new(seed)
  leak = Leak { seed, floor: u16(rng.below(65_536)) }
  years = 200.0 * rng.float()

  basic = Capsule.new(rankcode.encode(message), leak).read_after(years)
  if (rankcode.decode(basic) catch _ { none }) is some(decoded) {
    expect decoded.message == message
  }

  spared = Capsule.new(sturdy.encode(message, 8), leak).read_after(years)
  if (sturdy.decode(spared) catch _ { none }) is some(decoded) { expect decoded.message == message }
}

test "38401 is the lowest floor at which the postcard lasts for ever" {
  leak = Leak { floor: each(38_400, 38_401) }
  basic = Capsule.new(rankcode.encode(postcard), leak).read_after(F64.max_value())
  spared = Capsule.new(sturdy.encode(postcard, 0), leak).read_after(F64.max_value())
  if leak.floor == 38_401 {
    expect rankcode.decode(basic).message == postcard.bytes
    expect sturdy.decode(spared).message == postcard.bytes
  } else {
    expect rankcode.decode(basic) fails _
    expect sturdy.decode(spared) fails :beyond_repair
  }
}

test "once the letter has settled at the floor, both formats refuse it" {
  basic = Capsule.new(rankcode.encode(letter), Leak { floor: 3000 }).read_after(300.0)
  expect basic.all(charge => charge == 3000)
  expect rankcode.decode(basic) fails :bad_checksum

  spared = Capsule.new(sturdy.encode(letter, 8), Leak { floor: 3000 }).read_after(300.0)
  expect spared.all(charge => charge == 3000)
  expect sturdy.decode(spared) fails :beyond_repair
}

// The plain simulation, which takes one cell at a time.
fn plain_readings(cells: [u16], leak: Leak, years: Years) -> List<u16> {
  var rng = random.new(leak.seed), normals = List<F32>()
  while normals.size < cells.size {
    (first, second) = rng.normal32_pair()
    normals.extend([first, second])
  }

  half_lives = F32(years / leak.half_life)
  List.filled_by(cells.size, cell => {
    if cells[cell] < leak.floor { return cells[cell] }

    rate = (F32(leak.spread) * normals[cell]).exp()
    gap = cells[cell] - leak.floor
    left = F32(gap) * (-half_lives * rate).exp2()
    u16(left.round().to_int(0, gap) else panic("a cell gained charge")) + leak.floor
  })
}

test "any capsule reads as the plain simulation does" (cells: List<u16>, leak: Leak, years: Years) {
  expect Capsule.new(cells, leak).read_after(years) == plain_readings(cells, leak, years)
}

// Generated leaks are seldom realistic, and generated lists seldom fill a row.
test "a realistic capsule reads as the plain simulation does" (seed: Int) {
  var rng = random.new(seed)
  cells = if rng.chance(0.5) {
    rankcode.encode(rng.bytes(rng.below(100)))
  } else {
    List.filled_by(rng.below(400), _ => u16(rng.below(65_536)))
  }

  spread = [0.0, 0.001, 0.01, 0.03, 0.1][rng.below(5)]
  for floor in [0, rng.below(65_536)] {
    leak = Leak { spread, seed, floor: u16(floor) }
    capsule = Capsule.new(cells, leak)
    for years in [10.0, 10.0 * rng.float(), 200.0 * rng.float()] {
      expect capsule.read_after(years) == plain_readings(cells, leak, years)
    }
  }
}

test "a capsule of many jobs reads as the plain simulation does" {
  set_time_limit(120s)

  var rng = random.new(3)
  var cells = rankcode.encode(rng.bytes(20_000))
  for years in [10.0, 60.0] {
    expect Capsule.new(cells).read_after(years) == plain_readings(cells, Leak {}, years)
  }

  // Now one charge isn't a level that `encode` writes.
  cells[50_000] = 65_535
  expect Capsule.new(cells).read_after(20.0) == plain_readings(cells, Leak {}, 20.0)
}

test "half a unit of charge rounds up, whether few cells have one or all do" {
  odd = each(1, 40, 1000)
  cells = List.filled_by(1000, cell => if cell < odd { u16(5) } else { u16(4) })
  expect Capsule.new(cells, Leak { spread: 0.0 }).read_after(10.0) == cells.map(n => n - 2)
}

test "half a unit above the floor rounds up, whether the floor is odd or even" {
  odd = each(1, 40, 1000)
  floor: Floor = each(1, 40_000, 65_529)
  cells = List.filled_by(1000, cell => if cell < odd { floor + 5 } else { floor + 4 })
  expect Capsule.new(cells, Leak { spread: 0.0, floor }).read_after(10.0) == cells.map(n => n - 2)
}

// Estimated readings rely on this.
test "no rate is farther from 1 than the capsule says" (leak: Leak) {
  capsule = Capsule.new(List.filled(200, u16(1)), leak)
  expect capsule.cells.all(cell => (F64(sealed.rate(cell)) - 1.0).abs() <= capsule.deviation())
}

// A deviation that was too large would only make the readings slow.
test "a capsule of many jobs has the deviation of its farthest rate" {
  capsule = Capsule.new(List.filled(50_000, u16(1)), Leak { seed: each(0..4) })
  expect capsule.cells.map(cell => (F64(sealed.rate(cell)) - 1.0).abs()).max()
    == capsule.deviation()
}
