// Ages a megabyte above a floor, as a user of the package would, and times it in each format.
import random
import rankcode
import rankcode/capsule { Capsule, Floor, Leak, Years }
import ../demo/format { Format }
import ./checks { check, check_time }

// These lie below the levels that are written, among them and above them.
const floors: [Floor; 4] = [3000, 7000, 40_001, 65_535]

fn main() {
  var rng = random.new(2077)
  message = rng.bytes(1 << 20)
  compare_with_lowered(rankcode.encode(message))
  for floor in floors {
    for years in [100.0, 300.0] {
      time_lifetime(message, :basic, floor, years)
      time_lifetime(message, :sturdy(128), floor, years)
    }
  }
}

fn compare_with_lowered(cells: [u16]) {
  floored = Capsule.new(copy cells, Leak { seed: 7, floor: 3000 })
  lowered = Capsule.new(cells.map(charge => charge - 3000), Leak { seed: 7 })
  for years in [0.0, 50.0, 100.0] {
    check(
      floored.read_after(years) == lowered.read_after(years).map(charge => charge + 3000),
      "at {years} years, each cell reads 3000 more than it would with no floor",
    )
  }
}

fn time_lifetime(message: [u8], format: Format, floor: Floor, years: Years) {
  start = Clock.monotonic()
  readings = Capsule.new(format.encode(message), Leak { floor }).read_after(years)
  outcome = format.decode(readings) catch _ { none }
  check_time("follow {format} for {years} years, with a floor of {floor}", start)
  if outcome is some(decoded) { check(decoded.message == message, "it's the same message") }
}
