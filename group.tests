// Lists the cells from the fullest to the emptiest.
fn order_of(charges: Charges) -> List<Int> {
  List.filled_by(12, cell => cell).sorted_by(cell => -Int(charges[cell]))
}

test "two codewords, worked by hand" {
  expect order_of(write(0)) == [0, 1, 2, 3, 4, 5, 6, 7, 8, 9, 10, 11]

  // Cell 4 has one inversion, which weighs 3. The other 21 are 1 * 1 + 1 * 2 + 3 * 6.
  expect order_of(write(1)) == [3, 1, 2, 4, 0, 5, 6, 7, 8, 9, 10, 11]
}

test "a group uses each level once" (value: Value) { expect write(value).sorted() == levels }

test "reading undoes writing" (value: Value) { expect read(write(value)) == :intact(value) }

test "draining that keeps the order keeps the value" (value: Value, gaps: [u8; 12]) {
  var charges = write(value), charge = u16(0)
  for place, cell in reverse order_of(charges) {
    charges[cell] = charge
    charge += 1 + u16(gaps[place])
  }

  expect read(charges) == :intact(value)
}

test "an order that counts past 24 bits is unreadable" {
  // Cell 11 is fuller than all the others, and the check digits bring the sum from 121 to 144.
  charges = charges_for([0, 1, 2, 3, 0, 0, 0, 0, 0, 0, 0, 11])
  expect weighted_sum(inversions(charges)) == 144
  expect read(charges) == :unreadable
}
