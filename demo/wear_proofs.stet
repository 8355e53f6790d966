// The terms and lemmas for the claims of `measure_wear`.

part of main

spec fn lost_before(written: [u16], readings: [u16], end: Int) -> Int {
  range_list(0, end).count(index => sturdy.group_cost(written, readings, index) > 0)
}

spec fn corrected_before(written: [u16], readings: [u16], end: Int) -> Int {
  range_list(0, end).count(index => sturdy.is_corrected(written, readings, index))
}

// Costs are defined by how the cells rank, which is just what `group.read` reports.
proof fn reading_gives_cost(written: [u16], readings: [u16], index: Int, original: group.Value) {
  require group.read(group.charges_at(written, index)) == :intact(original)

  spec charges = group.charges_at(readings, index)
  claim (sturdy.group_cost(written, readings, index) > 0)
    == (group.is_flat(charges)
      or (group.read(charges) != :intact(original) and group.read(charges) != :corrected(original)))
  claim sturdy.is_corrected(written, readings, index)
    == (not group.is_flat(charges) and group.read(charges) == :corrected(original))

  // The written group ranks as its value's cells do, so swaps can be counted from either.
  group.reading_is_exact(original, group.charges_at(written, index))
  group.reading_is_exact(original, charges)
  same_order_has_same_swaps(group.write(original), group.charges_at(written, index), charges)
}

proof fn same_order_has_same_swaps(
  one: group.Charges,
  other: group.Charges,
  readings: group.Charges,
) {
  require group.has_no_swap(one, other)
  claim group.has_no_swap(one, readings) == group.has_no_swap(other, readings)
  claim group.has_one_swap(one, readings) == group.has_one_swap(other, readings)
}
