// The terms and lemmas behind sturdy.stet's claims. `bytes` is what a capsule stores, and `written`
// is the cells that store it.

part of sturdy

// Whether these are some spare groups, as many as the message needs, and then its envelope.
spec fn is_laid_out(bytes: [u8], message: [u8], spares: Spares) -> Bool {
  needed = message.size.ceil_div(3) + trailer_groups
  spare_bytes = 3 * spares * needed.ceil_div(255 - spares)
  bytes.size == spare_bytes + 3 * needed
    and bytes[spare_bytes..] == envelope.envelope_of(message, spares)
}

// The writer counts the stripes without their spares, and the reader counts them with.
proof fn stripes_are_counted(needed: Int, spares: Spares) {
  require needed > 0

  spec count = needed.ceil_div(255 - spares)
  claim stripes_in(needed + spares * count) == count
  claim needed + spares * (count - 1) > 255 * (count - 1)
}

spec fn reading_in(cells: [u16], index: Int) -> Reading {
  charges = group.charges_at(cells, index)
  if group.is_flat(charges) { :unreadable } else { group.read(charges) }
}

spec fn readings_in(cells: [u16]) -> [Reading] {
  range_list(0, cells.size / 12).map(index => reading_in(cells, index))
}

spec fn cost_at(bytes: [u8], readings: [Reading], index: Int) -> Int {
  match readings.get(index) else :unreadable {
    :intact(value) | :corrected(value) => if value == number_at(bytes, index) { 0 } else { 2 }
    :unreadable => 1
  }
}

spec fn is_corrected_at(bytes: [u8], readings: [Reading], index: Int) -> Bool {
  cost_at(bytes, readings, index) == 0 and readings[index] is :corrected(_)
}

spec fn cost_before(bytes: [u8], readings: [Reading], stripe: Int, end: Int) -> Int {
  range_list(0, end).sum(index => {
    if is_in_stripe(index, stripe, readings.size) { cost_at(bytes, readings, index) } else { 0 }
  })
}

spec fn corrected_before(bytes: [u8], readings: [Reading], end: Int) -> Int {
  range_list(0, end).count(index => is_corrected_at(bytes, readings, index))
}

spec fn repaired_before(bytes: [u8], readings: [Reading], end: Int) -> Int {
  range_list(0, end).count(index => cost_at(bytes, readings, index) > 0)
}

spec fn costs_nothing(bytes: [u8], readings: [Reading]) -> Bool {
  every index in 0..readings.size { cost_at(bytes, readings, index) == 0 }
}

spec fn is_highest_cost(cost: Int, bytes: [u8], readings: [Reading]) -> Bool {
  groups = readings.size
  (every stripe in 0..stripes_in(groups) { cost_before(bytes, readings, stripe, groups) <= cost })
    and (any stripe in 0..stripes_in(groups) {
      cost_before(bytes, readings, stripe, groups) == cost
    })
}

// Whether the readings are within repair of these bytes, and the counts are of how they differ.
spec fn is_confirmed(decoded: Decoded, bytes: [u8], readings: [Reading]) -> Bool {
  bytes.size == 3 * readings.size
    and decoded.corrected_groups == corrected_before(bytes, readings, readings.size)
    and decoded.repaired_groups == repaired_before(bytes, readings, readings.size)
    and is_highest_cost(decoded.highest_cost, bytes, readings)
    and decoded.highest_cost <= decoded.spares
}

// Comparing a group's value with the one that was written is the same as comparing their orders.
proof fn costs_agree(written: [u16], bytes: [u8], cells: [u16], index: Int) {
  require stores(written, bytes), written.size == cells.size, 0 <= index < cells.size / 12
  claim cost_at(bytes, readings_in(cells), index) == group_cost(written, cells, index)
  claim is_corrected_at(bytes, readings_in(cells), index) == is_corrected(written, cells, index)

  group.reading_is_exact(number_at(bytes, index), group.charges_at(cells, index))
}

proof fn counts_agree(decoded: Decoded, written: [u16], bytes: [u8], cells: [u16]) {
  require stores(written, bytes), cells.size % 12 == 0
  require is_confirmed(decoded, bytes, readings_in(cells))
  claim is_true_report(decoded, written, cells)

  spec (readings, groups) = (readings_in(cells), cells.size / 12)
  prove every index in 0..groups {
    cost_at(bytes, readings, index) == group_cost(written, cells, index)
      and is_corrected_at(bytes, readings, index) == is_corrected(written, cells, index)
  } by {
    costs_agree(written, bytes, cells, index)
  }

  prove every stripe in 0..stripes_in(groups) {
    cost_before(bytes, readings, stripe, groups) == stripe_cost(written, cells, stripe)
  }
}

// If every group costs 1, the first stripe costs 1 for each row that it has begun.
proof fn rows_are_counted(bytes: [u8], readings: [Reading], rows: Int) {
  require rows >= 0, rows * stripes_in(readings.size) < readings.size
  require every index in 0..readings.size { readings[index] is :unreadable }
  claim cost_before(bytes, readings, 0, rows * stripes_in(readings.size) + 1) > rows

  spec stripes = stripes_in(readings.size)
  if rows > 0 {
    rows_are_counted(bytes, readings, rows - 1)
    cost_only_grows(bytes, readings, (rows - 1) * stripes + 1, rows * stripes)
  }
}

proof fn cost_only_grows(bytes: [u8], readings: [Reading], start: Int, end: Int) {
  require 0 <= start <= end
  claim cost_before(bytes, readings, 0, start) <= cost_before(bytes, readings, 0, end)

  if start < end { cost_only_grows(bytes, readings, start, end - 1) }
}

proof fn flat_costs_too_much(bytes: [u8], cells: [u16], decoded: Decoded) {
  require rankcode.has_drained_flat(cells), is_laid_out(bytes, decoded.message, decoded.spares)
  claim not is_confirmed(decoded, bytes, readings_in(cells))

  spec readings = readings_in(cells)
  if bytes.size == 3 * readings.size {
    rows_are_counted(bytes, readings, decoded.spares)
    cost_only_grows(bytes, readings, decoded.spares * stripes_in(readings.size) + 1, readings.size)
  }
}

// The bytes that some readings spell, with zeros for those that are unreadable.
spec fn spelled(readings: [Reading]) -> [u8] {
  range_list(0, 3 * readings.size).map(at => byte_of(readings, at))
}

spec fn byte_of(readings: [Reading], at: Int) -> u8 {
  value = match readings.get(at / 3) else :unreadable {
    :intact(value) | :corrected(value) => value
    :unreadable => 0
  }

  u8.wrap(if at % 3 == 0 { value } else if at % 3 == 1 { value / 256 } else { value / 65_536 })
}

spec fn spares_in(bytes: [u8]) -> Int { bytes.last() else 0 }

spec fn envelope_in(bytes: [u8]) -> [u8] {
  bytes[min(bytes.size, 3 * spares_in(bytes) * stripes_in(bytes.size / 3))..]
}

// Whether these are just the bytes that are stored for the message in them, and each group reads
// as they say.
spec fn is_unharmed(bytes: [u8], readings: [Reading]) -> Bool {
  bytes.size == 3 * readings.size
    and spares_in(bytes) <= 128
    and envelope.is_sound(envelope_in(bytes))
    and bytes_for(envelope.message_in(envelope_in(bytes)), spares_in(bytes)) returns _
    and bytes_for(envelope.message_in(envelope_in(bytes)), spares_in(bytes)) == bytes
    and costs_nothing(bytes, readings)
}

spec fn is_opened(decoded: Decoded, bytes: [u8]) -> Bool {
  decoded.message == envelope.message_in(envelope_in(bytes))
    and decoded.spares == spares_in(bytes)
    and decoded.repaired_groups == 0
    and decoded.highest_cost == 0
}

proof fn layout_is_found(bytes: [u8], message: [u8], spares: Spares) {
  require is_laid_out(bytes, message, spares)
  claim spares_in(bytes) == spares and envelope_in(bytes) == envelope.envelope_of(message, spares)
  claim bytes.size >= trailer_from_end and bytes[bytes.size - label_from_end] == 's'
}

proof fn swaps_are_undone(written: [u16], bytes: [u8], cells: [u16]) {
  require stores(written, bytes), bytes.size % 3 == 0, group.is_lightly_worn(written, cells)
  claim every index in 0..cells.size / 12 { cost_at(bytes, readings_in(cells), index) == 0 }
  claim spelled(readings_in(cells)) == bytes

  prove every index in 0..cells.size / 12 { cost_at(bytes, readings_in(cells), index) == 0 } by {
    group.one_swap_is_corrected(number_at(bytes, index), group.charges_at(cells, index))
    group.one_swap_is_not_faded(number_at(bytes, index), group.charges_at(cells, index))
  }
}

// The label starts the third group from the end, where a basic capsule has its count of zeros.
proof fn label_is_not_basic(bytes: [u8], cells: [u16]) {
  require cells.size == 4 * bytes.size, bytes.size % 3 == 0, bytes.size >= label_from_end
  require bytes[bytes.size - label_from_end] == 's'
  require cost_at(bytes, readings_in(cells), cells.size / 12 - 3) == 0

  // A proof's list has no limit, but `decode` takes a real one, which holds at most 2^48 items.
  require cells.size <= Size.max_items()
  claim rankcode.decode(cells) fails

  rankcode.bad_padding_is_refused(cells)
}
