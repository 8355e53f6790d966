import random
import ./helpers { in_rank, swap_neighbours }

test "two codewords, worked by hand" {
  expect in_rank(write(0)) == [0, 1, 2, 3, 4, 5, 6, 7, 8, 9, 10, 11]

  // Cell 4 has one inversion, which weighs 3. The other 21 are 1 * 1 + 1 * 2 + 3 * 6.
  expect in_rank(write(1)) == [3, 1, 2, 4, 0, 5, 6, 7, 8, 9, 10, 11]
}

test "a group uses each level once" (value: Value) { expect write(value).sorted() == levels }

test "reading undoes writing" (value: Value) { expect read(write(value)) == :intact(value) }

test "draining that keeps the order keeps the value" (value: Value, gaps: [u8; 12]) {
  var charges = write(value), charge = u16(0)
  for place, cell in reverse in_rank(charges) {
    charges[cell] = charge
    charge += 1 + u16(gaps[place])
  }

  expect read(charges) == :intact(value)
}

test "an order that counts past 24 bits is unreadable" {
  // Cell 11 is fuller than all the others, and the check digits bring the sum from 121 to 144.
  charges = charges_for([0, 1, 2, 3, 0, 0, 0, 0, 0, 0, 0, 11])
  expect weighted_sum(inversions(charges)) == 144
  expect read(charges) == :unreadable
}

test "any adjacent swap is corrected" (value: Value) {
  order = in_rank(write(value))
  for place in 1..12 {
    var charges = write(value)
    charges.swap(order[place - 1], order[place])
    expect read(charges) == :corrected(value)
  }
}

test "a tie between neighbours keeps the value, and goes to the earlier cell" (value: Value) {
  order = in_rank(write(value))
  for place in 1..12 {
    (fuller, emptier) = (order[place - 1], order[place])
    var charges = write(value)
    charges[fuller] = charges[emptier]
    expect read(charges) == if fuller < emptier { :intact(value) } else { :corrected(value) }
  }
}

test "damage that no single swap explains is unreadable" {
  // The sum is 12, which is no digit's weight.
  expect read(charges_for([0, 0, 0, 2, 0, 0, 0, 0, 0, 0, 0, 0])) == :unreadable

  // The sum is 3, which blames cell 4 for an inversion that it doesn't have.
  expect read(charges_for([0, 1, 1, 0, 0, 0, 0, 0, 0, 0, 0, 0])) == :unreadable

  // The sum is 23, which asks cell 1 for a second inversion.
  expect read(charges_for([0, 1, 2, 3, 0, 0, 0, 0, 0, 0, 0, 0])) == :unreadable
}

test "a swap of cells that aren't neighbours is unreadable, even if it moves just one digit" {
  // Cell 4 lies between cells 2 and 0, so trading those two only changes the digit of cell 2.
  var charges = write(1)
  expect in_rank(charges)[2..5] == [2, 4, 0]
  charges.swap(0, 2)
  expect inversions(charges) == [0, 1, 0, 3, 1, 0, 0, 0, 0, 0, 0, 0]
  expect read(charges) == :unreadable
}

// A plain reader, which shares no code or tables with the real one. It sorts the cells, and finds a
// correction by trying every swap of neighbours.
fn plain_read(charges: [u16]) -> Reading {
  order = List.filled_by(12, cell => cell).sorted_by(cell => (-Int(charges[cell]), cell))
  if plain_value(order) is some(value) { return :intact(value) }
  for place in 1..12 {
    var guess = copy order
    guess.swap(place - 1, place)
    if plain_value(guess) is some(value) { return :corrected(value) }
  }

  :unreadable
}

fn plain_value(order: [Int]) -> Value? {
  var digits = List.filled(12, 0)
  for place, cell in order { digits[cell] = order[place..].count(below => below < cell) }

  var sum = 0, number = 0, place_value = 1
  for cell, weight in [0, 1, 2, 6, 3, 4, 5, 7, 8, 9, 10, 11] {
    sum += weight * digits[cell]
    if cell >= 4 {
      number += place_value * digits[cell]
      place_value *= cell + 1
    }
  }

  if sum % 24 == 0 { Value.of(number) } else { none }
}

test "any charges read as they do for the plain reader" (charges: Charges) {
  expect read(charges) == plain_read(charges)
}

// Generated charges are mostly ties, so this covers orders in which all the cells differ.
test "shuffled charges read as they do for the plain reader" (seed: Int) {
  var rng = random.new(seed), charges = levels
  for _ in 0..20 {
    rng.shuffle(edit charges)
    expect read(charges) == plain_read(charges)
  }
}

test "any two swaps read as they do for the plain reader" (value: Value, first: u8, second: u8) {
  var charges = write(value)
  for place in [first % 11, second % 11] { swap_neighbours(edit charges, 0, place) }
  expect read(charges) == plain_read(charges)
}

test "charges with a few ties read as they do for the plain reader" (seed: Int) {
  var rng = random.new(seed), charges = levels
  for _ in 0..20 {
    for edit charge in charges { charge = u16(rng.below(12)) }
    expect read(charges) == plain_read(charges)
  }
}
