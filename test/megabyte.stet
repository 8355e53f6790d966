// Encodes, ages and decodes a megabyte, as a user of the package would, and times each step.
import random
import rankcode
import rankcode/capsule { Capsule }
import ./checks { check, check_time }

fn main() {
  var rng = random.new(2077)
  message = rng.bytes(1 << 20)

  start = Clock.monotonic()
  cells = rankcode.encode(message)
  encoded = Clock.monotonic()
  readings = Capsule.new(cells).read_after(50.0)
  aged = Clock.monotonic()
  decoded = rankcode.decode(readings)
  end = Clock.monotonic()

  check_time("encode, age and decode", start)
  Console.print("encode {encoded - start}, age {aged - encoded}, decode {end - aged}")
  Console.print("{decoded.corrected_groups} groups were corrected")
  check(decoded.message == message, "it's the same message")
  check(decoded.corrected_groups > 0, "some swap is corrected")
}
