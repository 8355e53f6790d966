// A lifetime study, for timing. Each round buries a new megabyte, random bytes and plain text in
// turn, and reads it back every ten years for a century.
//
//     stet build bench/lifetime.stet -o tmp/lifetime && tmp/lifetime
//
// What it finds goes to standard output, so that two builds can be compared, and the times go to
// standard error.
import cli
import random
import rankcode
import rankcode/capsule { Capsule, Floor, Leak, Spread }

// Encodes and buries messages, and decodes each at every tenth year from 0 to 100.
data Options {
  rounds: u32 = 200,       // how many messages to bury
  bytes: u32 = 1_048_576,  // the size of each
  spread: Spread = 0.01,   // how much the cells' rates differ
  floor: Floor = 0,        // the charge at which the cells settle
}

Options is cli.Cli

data Tally { intact: Int = 0, corrected: Int = 0, refused: Int = 0, corrected_groups: Int = 0 }

data Times {
  encode: Duration = 0s,
  seal: Duration = 0s,
  read: Duration = 0s,
  decode: Duration = 0s,
}

const sentence = "We planted the pear tree by the gate, and we hope that the bees are well. "

fn main() -> u8 {
  options = cli.read<Options>("lifetime") catch e { return cli.report(e) }

  var tallies = [Tally {}; 11], times = Times {}
  for seed in 0..Int(options.rounds) {
    message = new_message(options.bytes, seed)
    cells = timed(edit times.encode, () => rankcode.encode(message))

    start = Clock.monotonic()
    capsule = Capsule.new(cells, Leak { spread: options.spread, seed, floor: options.floor })
    times.seal += Clock.monotonic() - start

    for decade, edit tally in tallies {
      readings = timed(edit times.read, () => capsule.read_after(10.0 * F64(decade)))
      outcome = timed(edit times.decode, () => rankcode.decode(readings) catch _ { none })
      decoded = outcome else {
        tally.refused += 1
        continue
      }

      if decoded.message != message { panic("a wrong message matched its checksum") }
      if decoded.corrected_groups == 0 { tally.intact += 1 } else { tally.corrected += 1 }
      tally.corrected_groups += decoded.corrected_groups
    }
  }

  for decade, tally in tallies { Console.print("year {10 * decade}: {tally}") }
  Log.line("encode {times.encode}, seal {times.seal}, read {times.read}, decode {times.decode}")
  0
}

fn new_message(size: Size, seed: Int) -> List<u8> {
  var rng = random.new(seed)
  if seed % 2 == 0 { return rng.bytes(size) }

  line = "Letter {seed}. {sentence}"
  var text = line.repeat(size.ceil_div(line.size)).into_bytes()
  text.truncate(size)
  text
}

inline fn timed<T>(edit total: Duration, work: fn() -> T) -> T {
  start = Clock.monotonic()
  outcome = work()
  total += Clock.monotonic() - start
  outcome
}
