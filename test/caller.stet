// A caller's own claim, which rests on the package's public ones. Proving it shows that they can be
// used from outside.
import rankcode
import rankcode/group

// Reads a message back once each cell has lost the same amount.
fn after_loss(message: [u8], loss: u16) -> List<u8>? {
  claim succeeds and if result is some(found) { found == message }

  written = rankcode.encode(message)
  if written.any(charge => charge < loss) { return none }

  readings = written.map(charge => charge - loss)
  prove every index in 0..readings.size / group.size {
    group.has_one_swap_at_most(
      rankcode.group_at(written, index),
      rankcode.group_at(readings, index),
    )
  } by {
    prove group.is_in_order_but(
      rankcode.group_at(written, index),
      rankcode.group_at(readings, index),
      0,
      1,
    )
  }

  proof rankcode.message_survives(message, readings)
  rankcode.decode(readings).message
}

fn main() -> u8 {
  if after_loss("Open in 2077.", 5000) is none { 1 } else { 0 }
}
