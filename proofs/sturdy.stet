// The terms and lemmas behind sturdy.stet's claims. Here `written` is a capsule's bytes.

part of sturdy

// Whether these are some spare groups, as many as the message needs, and then its envelope.
spec fn is_laid_out(written: [u8], message: [u8], spares: Spares) -> Bool {
  needed = message.size.ceil_div(3) + 14
  spare_bytes = 3 * spares * needed.ceil_div(255 - spares)
  written.size == spare_bytes + 3 * needed
    and written[spare_bytes..] == envelope.envelope_of(message, spares)
}

// The writer counts the stripes without their spares, and the reader counts them with.
proof fn stripes_are_counted(needed: Int, spares: Spares) {
  require needed > 0

  spec count = needed.ceil_div(255 - spares)
  claim stripes_in(needed + spares * count) == count
  claim needed + spares * (count - 1) > 255 * (count - 1)
}

spec fn reading_in(cells: [u16], index: Int) -> Reading {
  charges = group.charges_at(cells, index)
  if group.is_flat(charges) { :unreadable } else { group.read(charges) }
}

spec fn readings_in(cells: [u16]) -> [Reading] {
  range_list(0, cells.size / 12).map(index => reading_in(cells, index))
}

spec fn cost_at(written: [u8], readings: [Reading], index: Int) -> Int {
  match readings.get(index) else :unreadable {
    :intact(value) | :corrected(value) => if value == number_at(written, index) { 0 } else { 2 }
    :unreadable => 1
  }
}

spec fn is_corrected_at(written: [u8], readings: [Reading], index: Int) -> Bool {
  cost_at(written, readings, index) == 0 and readings[index] is :corrected(_)
}

spec fn cost_before(written: [u8], readings: [Reading], stripe: Int, end: Int) -> Int {
  range_list(0, end).sum(index => {
    if is_in_stripe(index, stripe, readings.size) { cost_at(written, readings, index) } else { 0 }
  })
}

spec fn corrected_before(written: [u8], readings: [Reading], end: Int) -> Int {
  range_list(0, end).count(index => is_corrected_at(written, readings, index))
}

spec fn repaired_before(written: [u8], readings: [Reading], end: Int) -> Int {
  range_list(0, end).count(index => cost_at(written, readings, index) > 0)
}

spec fn is_confirmed(decoded: Decoded, written: [u8], readings: [Reading]) -> Bool {
  groups = readings.size
  written.size == 3 * groups
    and decoded.corrected_groups == corrected_before(written, readings, groups)
    and decoded.repaired_groups == repaired_before(written, readings, groups)
    and (every stripe in 0..stripes_in(groups) {
      cost_before(written, readings, stripe, groups) <= decoded.highest_cost
    })
    and (any stripe in 0..stripes_in(groups) {
      cost_before(written, readings, stripe, groups) == decoded.highest_cost
    })
    and decoded.highest_cost <= decoded.spares
}

// Comparing a group's value with the one that was written is the same as comparing their orders.
proof fn costs_agree(fresh: [u16], written: [u8], cells: [u16], index: Int) {
  require stores(fresh, written), fresh.size == cells.size, 0 <= index < cells.size / 12
  claim cost_at(written, readings_in(cells), index) == group_cost(fresh, cells, index)
  claim is_corrected_at(written, readings_in(cells), index) == is_corrected(fresh, cells, index)

  group.reading_is_exact(number_at(written, index), group.charges_at(cells, index))
}

proof fn counts_agree(decoded: Decoded, fresh: [u16], written: [u8], cells: [u16]) {
  require stores(fresh, written), cells.size % 12 == 0
  require is_confirmed(decoded, written, readings_in(cells))
  claim is_true_report(decoded, fresh, cells)

  spec (readings, groups) = (readings_in(cells), cells.size / 12)
  prove every index in 0..groups {
    cost_at(written, readings, index) == group_cost(fresh, cells, index)
      and is_corrected_at(written, readings, index) == is_corrected(fresh, cells, index)
  } by {
    costs_agree(fresh, written, cells, index)
  }

  prove every stripe in 0..stripes_in(groups) {
    cost_before(written, readings, stripe, groups) == stripe_cost(fresh, cells, stripe)
  }
}

// If every group costs 1, the first stripe costs 1 for each row that it has begun.
proof fn rows_are_counted(written: [u8], readings: [Reading], rows: Int) {
  require rows >= 0, rows * stripes_in(readings.size) < readings.size
  require every index in 0..readings.size { readings[index] is :unreadable }
  claim cost_before(written, readings, 0, rows * stripes_in(readings.size) + 1) > rows

  spec stripes = stripes_in(readings.size)
  if rows > 0 {
    rows_are_counted(written, readings, rows - 1)
    cost_only_grows(written, readings, (rows - 1) * stripes + 1, rows * stripes)
  }
}

proof fn cost_only_grows(written: [u8], readings: [Reading], start: Int, end: Int) {
  require 0 <= start <= end
  claim cost_before(written, readings, 0, start) <= cost_before(written, readings, 0, end)

  if start < end { cost_only_grows(written, readings, start, end - 1) }
}

proof fn flat_costs_too_much(written: [u8], cells: [u16], decoded: Decoded) {
  require rankcode.has_drained_flat(cells), is_laid_out(written, decoded.message, decoded.spares)
  claim not is_confirmed(decoded, written, readings_in(cells))

  spec readings = readings_in(cells)
  if written.size == 3 * readings.size {
    rows_are_counted(written, readings, decoded.spares)
    cost_only_grows(
      written,
      readings,
      decoded.spares * stripes_in(readings.size) + 1,
      readings.size,
    )
  }
}

// The bytes that some readings spell, with zeros for those that are unreadable.
spec fn spelled(readings: [Reading]) -> [u8] {
  range_list(0, 3 * readings.size).map(at => byte_of(readings, at))
}

spec fn byte_of(readings: [Reading], at: Int) -> u8 {
  value = match readings.get(at / 3) else :unreadable {
    :intact(value) | :corrected(value) => value
    :unreadable => 0
  }

  u8.wrap(if at % 3 == 0 { value } else if at % 3 == 1 { value / 256 } else { value / 65_536 })
}

spec fn spares_in(written: [u8]) -> Int { written.last() else 0 }

spec fn envelope_in(written: [u8]) -> [u8] {
  written[min(written.size, 3 * spares_in(written) * stripes_in(written.size / 3))..]
}

// Whether these are just the bytes that are written for the message in them, and each group reads
// as they say.
spec fn is_unharmed(written: [u8], readings: [Reading]) -> Bool {
  written.size == 3 * readings.size
    and written.size <= 1 << 48
    and spares_in(written) <= 128
    and envelope.is_sound(envelope_in(written))
    and bytes_for(envelope.message_in(envelope_in(written)), spares_in(written)) returns _
    and bytes_for(envelope.message_in(envelope_in(written)), spares_in(written)) == written
    and every index in 0..readings.size { cost_at(written, readings, index) == 0 }
}

spec fn is_opened(decoded: Decoded, written: [u8]) -> Bool {
  decoded.message == envelope.message_in(envelope_in(written))
    and decoded.spares == spares_in(written)
    and decoded.repaired_groups == 0
    and decoded.highest_cost == 0
}

proof fn layout_is_found(written: [u8], message: [u8], spares: Spares) {
  require is_laid_out(written, message, spares)
  claim spares_in(written) == spares
    and envelope_in(written) == envelope.envelope_of(message, spares)
  claim written.size >= 42 and written[written.size - 9] == 's'
}

proof fn swaps_are_undone(fresh: [u16], written: [u8], cells: [u16]) {
  require stores(fresh, written), written.size % 3 == 0, group.is_lightly_worn(fresh, cells)
  claim every index in 0..cells.size / 12 { cost_at(written, readings_in(cells), index) == 0 }
  claim spelled(readings_in(cells)) == written

  prove every index in 0..cells.size / 12 { cost_at(written, readings_in(cells), index) == 0 } by {
    group.one_swap_is_corrected(number_at(written, index), group.charges_at(cells, index))
    group.one_swap_is_not_faded(number_at(written, index), group.charges_at(cells, index))
  }
}

proof fn label_is_not_basic(written: [u8], cells: [u16]) {
  require cells.size == 4 * written.size, written.size % 3 == 0, written.size >= 9
  require written[written.size - 9] == 's'
  require cost_at(written, readings_in(cells), cells.size / 12 - 3) == 0
  claim rankcode.decode(cells) fails

  rankcode.bad_padding_is_refused(cells)
}
