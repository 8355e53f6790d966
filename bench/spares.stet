// Shows what some choices of spares cost in cells, and buy in years. README.md has its table.
// It reads each capsule every year, so it takes about 10 minutes.
//
//     stet build bench/spares.stet -o tmp/spares && tmp/spares
import random
import rankcode
import rankcode/capsule { Capsule, Leak }
import rankcode/sturdy { Spares }

const seeds = 9

fn main() {
  var rng = random.new(2077)
  choices: List<Spares?> = [none, 0, 2, 8, 32, 64, 128]
  for size in [174, 1 << 20] {
    message = rng.bytes(size)
    for choice in choices {
      cells = if choice is some(spares) {
        sturdy.encode(message, spares)
      } else {
        rankcode.encode(message)
      }

      years = List
        .filled_by(
          seeds,
          seed => lifetime(Capsule.new(copy cells, Leak { seed }), choice is not none),
        )
        .sorted()
      format: Text = if choice is some(spares) { "{spares} spares" } else { "basic" }
      Console.print(
        "{size} bytes, {format}: {cells.size.with_commas()} cells, {years[seeds / 2]} years ({years[0]} to {years[seeds - 1]})"
      )
    }
  }
}

// The last whole year before the capsule is first refused.
fn lifetime(buried: Capsule, is_sturdy: Bool) -> Int {
  var year = 0
  loop {
    readings = buried.read_after(F64(year + 1))
    _ = (if is_sturdy {
      sturdy.decode(readings).message
    } else {
      rankcode.decode(readings).message
    }) catch _ {
      return year
    }

    year += 1
  }
}
