// Shows what some choices of spares cost in cells, and buy in years. README.md has its table.
// It reads each capsule every year, so it takes about 10 minutes.
//
//     stet build bench/spares.stet -o tmp/spares && tmp/spares
import random
import rankcode/capsule { Capsule, Leak }
import ../demo/format { Format }
import ../demo/sample { letter }

const seeds = 9

const formats: List<Format> = [
  :basic,
  :sturdy(0),
  :sturdy(2),
  :sturdy(8),
  :sturdy(32),
  :sturdy(64),
  :sturdy(128),
]

fn main() {
  var rng = random.new(2077)
  for size in [letter.size, 1 << 20] {
    message = rng.bytes(size)
    for format in formats {
      cells = format.encode(message)
      years = List
        .filled_by(seeds, seed => lifetime(Capsule.new(copy cells, Leak { seed }), format))
        .sorted()
      Console.print(
        "{size} bytes, {format}: {cells.size.with_commas()} cells, {years[seeds / 2]} years ({years[0]} to {years[seeds - 1]})"
      )
    }
  }
}

// The last whole year before the capsule is first refused.
fn lifetime(buried: Capsule, format: Format) -> Int {
  var year = 0
  loop {
    _ = format.decode(buried.read_after(F64(year + 1))) catch _ { return year }
    year += 1
  }
}
