// What the sturdy format's `encode` and `decode` promise between them.

part of sturdy

// If at most one pair of cells in each group is swapped or tied, then however far they've drained,
// decoding gives the message that was written, and nothing needs repair.
pub proof fn swaps_cost_nothing(message: [u8], spares: Spares, readings: [u16]) {
  require group.is_lightly_worn(encode(message, spares), readings)
  claim decode(readings).message == message and decode(readings).spares == spares
  claim decode(readings).repaired_groups == 0 and decode(readings).highest_cost == 0

  if bytes_for(message, spares) returns bytes {
    swaps_are_undone(encode(message, spares), bytes, readings)
    layout_is_found(bytes, message, spares)
    envelope.envelope_opens(message, spares)
    label_is_not_basic(bytes, readings)

    // So `decode` accepts the bytes as it reads them, before it tries any repair.
    prove is_unharmed(bytes, readings_in(readings))
  }
}

// Whatever the readings, a message is only returned if they're within repair of its own capsule,
// and the counts are of the ways in which they differ from that capsule.
pub proof fn answer_is_true(readings: [u16]) {
  claim if decode(readings) returns decoded {
    is_true_report(decoded, encode(decoded.message, decoded.spares), readings)
  }

  if decode(readings) returns decoded {
    counts_agree(
      decoded,
      encode(decoded.message, decoded.spares),
      bytes_for(decoded.message, decoded.spares),
      readings,
    )
  }
}

// A capsule that has drained flat is refused, whatever its size. So is one with no cells.
pub proof fn flat_is_refused(readings: [u16]) {
  require readings.size % 12 == 0, rankcode.has_drained_flat(readings)
  claim decode(readings) fails :beyond_repair

  if decode(readings) returns decoded {
    flat_costs_too_much(bytes_for(decoded.message, decoded.spares), readings, decoded)
  }
}

// A capsule in the basic format is refused whatever it holds, even with a swap in every group.
pub proof fn basic_format_is_refused(message: [u8], readings: [u16]) {
  require group.is_lightly_worn(rankcode.encode(message), readings)
  claim decode(readings) fails :beyond_repair

  rankcode.message_survives(message, readings)
}

// Whether there's a group for each 3 bytes, the trailer's 14, and the spares of each stripe, and
// one stripe fewer wouldn't hold that.
pub spec fn is_least_size(groups: Int, bytes: Int, spares: Int) -> Bool {
  (needed, fewer) = (bytes.ceil_div(3) + trailer_groups, stripes_in(groups) - 1)
  groups == needed + spares * stripes_in(groups) and needed + spares * fewer > 255 * fewer
}

pub spec fn is_true_report(decoded: Decoded, written: [u16], readings: [u16]) -> Bool {
  groups = readings.size / 12
  written.size == readings.size
    and decoded.corrected_groups
      == range_list(0, groups).count(index => is_corrected(written, readings, index))
    and decoded.repaired_groups
      == range_list(0, groups).count(index => group_cost(written, readings, index) > 0)
    and (every stripe in 0..stripes_in(groups) {
      stripe_cost(written, readings, stripe) <= decoded.highest_cost
    })
    and (any stripe in 0..stripes_in(groups) {
      stripe_cost(written, readings, stripe) == decoded.highest_cost
    })
    and decoded.highest_cost <= decoded.spares
}

pub spec fn stripes_in(groups: Int) -> Int { (groups + 254) / 255 }

pub spec fn is_in_stripe(index: Int, stripe: Int, groups: Int) -> Bool {
  groups > 0 and index % stripes_in(groups) == stripe
}

pub spec fn stripe_cost(written: [u16], readings: [u16], stripe: Int) -> Int {
  range_list(0, readings.size / 12).sum(index => {
    if is_in_stripe(index, stripe, readings.size / 12) {
      group_cost(written, readings, index)
    } else {
      0
    }
  })
}

pub spec fn group_cost(written: [u16], readings: [u16], index: Int) -> Int {
  (before, after) = (group.charges_at(written, index), group.charges_at(readings, index))
  if group.is_flat(after) or group.read(after) is :unreadable { return 1 }
  if group.has_no_swap(before, after) or group.has_one_swap(before, after) { 0 } else { 2 }
}

pub spec fn is_corrected(written: [u16], readings: [u16], index: Int) -> Bool {
  group_cost(written, readings, index) == 0 and rankcode.is_swapped(written, readings, index)
}

// Callers' proofs may know `group.is_flat` by this name.
pub spec fn is_flat(charges: group.Charges) -> Bool { group.is_flat(charges) }
