// A caller's own claims, which rest on the package's public ones. Proving them shows that those can
// be used from outside.
import rankcode
import rankcode/group
import rankcode/sturdy

// Reads a message back once each cell has lost the same amount.
fn after_loss(message: [u8], loss: u16) -> List<u8>? {
  claim succeeds and if result is some(found) { found == message }

  written = rankcode.encode(message)
  if written.any(charge => charge < loss) { return none }

  readings = written.map(charge => charge - loss)
  prove every index in 0..readings.size / group.size {
    group.has_one_swap_at_most(
      rankcode.group_at(written, index),
      rankcode.group_at(readings, index),
    )
  } by {
    prove group.is_in_order_but(
      rankcode.group_at(written, index),
      rankcode.group_at(readings, index),
      0,
      1,
    )
  }

  proof rankcode.message_survives(message, readings)
  rankcode.decode(readings).message
}

// Cells that all read the same are refused in both formats.
pub proof fn dead_capsule_is_refused(readings: [u16], charge: u16) {
  require readings.size % 12 == 0, every reading in readings { reading == charge }
  claim rankcode.decode(readings) fails and sturdy.decode(readings) fails

  rankcode.flat_is_refused(readings)
  sturdy.flat_is_refused(readings)
}

// The terms for "flat" mean just what a caller would spell out, even if a group is cut short.
pub proof fn flat_means_equal_cells(readings: [u16], charges: group.Charges) {
  claim rankcode.has_drained_flat(readings)
    == every at in 0..readings.size { readings[at] == readings[at / 12 * 12] }
  claim sturdy.is_flat(charges) == every cell in 0..12 { charges[cell] == charges[0] }
}

fn main() -> u8 {
  if after_loss("Open in 2077.", 5000) is none { 1 } else { 0 }
}
