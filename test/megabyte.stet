// Encodes, ages and decodes a megabyte, as a user of the package would, and times each step.
import random
import rankcode
import rankcode/capsule { Capsule }

fn main() -> u8 {
  var rng = random.new(2077)
  message = rng.bytes(1 << 20)

  start = Clock.monotonic()
  cells = rankcode.encode(message)
  encoded = Clock.monotonic()
  readings = Capsule.new(cells).read_after(50.0)
  aged = Clock.monotonic()
  decoded = rankcode.decode(readings)
  end = Clock.monotonic()

  Console.print("encode {encoded - start}, age {aged - encoded}, decode {end - aged}")
  Console.print("{decoded.corrected_groups} groups were corrected")
  if decoded.message != message { return failure("the message changed") }
  if decoded.corrected_groups == 0 { return failure("no swap was tried") }
  if end - start > 10s { return failure("that took too long") }
  0
}

fn failure(reason: Str) -> u8 {
  Log.line("{reason}")
  1
}
