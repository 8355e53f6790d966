// Puts a megabyte through the sturdy format, as a user of the package would, and times each step.
import random
import rankcode
import rankcode/capsule { Capsule }
import rankcode/group
import rankcode/sturdy { Decoded, Spares }
import ./checks { Unmet, check, check_time }

fn main() {
  var rng = random.new(2077)
  message = rng.bytes(1 << 20)
  lose_runs(message)
  age(message)
  for spares in [1, 127, 128] { use_up_spares(message, spares, edit rng) }

  noise = List.filled_by(12 * 700_000, _ => u16(rng.below(60_000)))
  check(try_decode("noise", noise) is none, "noise is refused")
}

fn lose_runs(message: [u8]) {
  fresh = encode(message, 32)
  groups = fresh.size / 12
  check(groups.ceil_div(255) == 1568 and groups <= 399_722, "it has 1,568 stripes")
  for first in [0, 123_457, groups - 50_176] {
    var cells = copy fresh
    cells[12 * first..12 * (first + 50_176)].fill(0)
    expected = Decoded {
      message: copy message,
      spares: 32,
      corrected_groups: 0,
      repaired_groups: 50_176,
      highest_cost: 32,
    }

    check(try_decode("a run from {first}", cells) == expected, "a run of 50,176 is repaired")
  }
}

fn age(message: [u8]) {
  buried = Capsule.new(encode(message, 32))
  decoded = try_decode("100 years", buried.read_after(100.0))
    else fail Unmet { what: "it lasts 100 years" }
  check(decoded.message == message, "it's the same message at 100 years")
  check(17 <= decoded.highest_cost <= 25, "a highest cost of {decoded.highest_cost} is near 20")
  check(try_decode("120 years", buried.read_after(120.0)) is none, "it's refused at 120 years")

  basic = Capsule.new(rankcode.encode(message))
  for years in [100.0, 120.0] {
    _ = rankcode.decode(basic.read_after(years)) catch _ { continue }
    fail Unmet { what: "the basic format is refused at {years} years" }
  }
}

// This is the most work for the decoder: every stripe is at its limit, and every other group has a
// swap. The last rows are damaged, so that the message and its bookkeeping all need repair.
fn use_up_spares(message: [u8], spares: Spares, edit rng: random.Rng) {
  fresh = encode(message, spares)
  groups = fresh.size / 12
  stripes = groups.ceil_div(255)
  for wrong in [0, spares / 2] {
    repaired = (spares - wrong) * stripes
    var cells = copy fresh
    for index in 0..groups {
      edit charges = cells.chunk(index, 12)
      if index >= groups - wrong * stripes {
        :intact(value) =
          group.read(rankcode.group_at(fresh, index)) else panic("it's newly written")
        charges.copy_from(group.write(value ^ rng.between(1, (1 << 24) - 1)))
      } else if index >= groups - repaired {
        charges.fill(0)
      } else {
        order = List.filled_by(12, cell => cell).sorted_by(cell => charges[cell])
        place = rng.below(11)
        charges.swap(order[place], order[place + 1])
      }
    }

    expected = Decoded {
      message: copy message,
      spares,
      corrected_groups: groups - repaired,
      repaired_groups: repaired,
      highest_cost: spares,
    }

    check(
      try_decode("{wrong} wrong in each stripe", cells) == expected,
      "it's repaired at the limit",
    )

    // One more is lost, in the stripe that's repaired last.
    cells.chunk(stripes - 1, 12).fill(0)
    check(try_decode("one more lost", cells) is none, "it's refused past the limit")
  }
}

fn encode(message: [u8], spares: Spares) -> List<u16> {
  start = Clock.monotonic()
  cells = sturdy.encode(message, spares)
  check_time("encode with {spares} spares", start)
  cells
}

fn try_decode(damage: Str, cells: [u16]) -> Decoded? {
  start = Clock.monotonic()
  decoded = sturdy.decode(cells) catch _ { none }
  check_time("decode after {damage}", start)
  decoded
}
