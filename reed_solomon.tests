import random

data Damage { word: List<u8>, lost: List<Position> }

fn word_for(bytes: [u8], spares: Spares) -> List<u8> {
  Generator.new(spares).spares_for(bytes) + bytes
}

// Adds up the terms one by one, which `values_at` doesn't.
fn has_right_spares(word: [u8], spares: Spares) -> Bool {
  for root in 1..=spares {
    var sum = u8(0)
    for at, byte in word { sum ^= times(byte, power_of_two(root * at)) }
    if sum != 0 { return false }
  }

  true
}

// A byte that's lost may still hold what it did.
fn damage(word: [u8], lost: Size, wrong: Size, edit rng: random.Rng) -> Damage {
  var positions = List.filled_by(word.size, at => Position(at)), damaged = copy word
  rng.shuffle(edit positions)
  for at in positions[..lost] { damaged[at] ^= u8(rng.below(2) * rng.below(256)) }
  for at in positions[lost..lost + wrong] { damaged[at] ^= u8(1 + rng.below(255)) }
  Damage { word: damaged, lost: copy positions[..lost] }
}

fn repaired(damaged: Damage, spares: Spares) -> List<u8>? {
  var word = copy damaged.word
  if repair(edit word, spares, damaged.lost) { word } else { none }
}

// Worked by hand: (x + 2)(x + 4) is x^2 + 6x + 8.
expect word_for([1], 2) == [8, 6, 1]

test "a word is 0 at a power of two for each spare" (spares: Spares, seed: Int) {
  var rng = random.new(seed)
  expect has_right_spares(word_for(rng.bytes(rng.between(0, 255 - spares)), spares), spares)
}

test "damage within the spares is repaired" (spares: Spares, seed: Int) {
  var rng = random.new(seed)
  word = word_for(rng.bytes(rng.between(0, 255 - spares)), spares)
  wrong = rng.between(0, spares / 2)
  expect repaired(damage(word, rng.between(0, spares - 2 * wrong), wrong, edit rng), spares) == word
}

test "every way to use up all the spares of a full word is repaired" {
  spares = each(0, 1, 2, 3, 8, 31, 127, 128)
  var rng = random.new(spares)
  word = word_for(rng.bytes(255 - spares), spares)
  for wrong in 0..=spares / 2 {
    expect repaired(damage(word, spares - 2 * wrong, wrong, edit rng), spares) == word
  }
}

// Errors that are all alike often cancel in a syndrome, which random ones seldom do.
test "every pattern of damage that a short word can take is repaired" {
  spares = each(0..=6)
  word = word_for(List.filled(7 - spares, u8(77)), spares)
  for pattern in 0..4.pow(7) {
    // Each byte is good, lost and changed, lost and unchanged, or wrong.
    var damaged = Damage { word: copy word, lost: [] }, cost = 0
    for at in 0..7 {
      kind = (pattern >> (2 * at)) & 3
      if kind is 1 | 2 { damaged.lost.push(at) }
      if kind is 1 | 3 { damaged.word[at] ^= power_of_two(-at) }
      cost += [0, 1, 1, 2][kind]
    }

    if cost <= spares { expect repaired(damaged, spares) == word }
  }
}

test "heavier damage is refused, or leads to another word that's within the spares" (
  spares: Spares,
  seed: Int,
) {
  var rng = random.new(seed)
  word = word_for(rng.bytes(255 - spares), spares)
  lost = rng.between(0, spares + 1)
  damaged = damage(word, lost, (spares - lost + 2) / 2 + rng.below(3), edit rng)
  found = repaired(damaged, spares) else return
  changed = List
    .filled_by(255, at => at)
    .count(at => found[at] != damaged.word[at] and not damaged.lost.has(at))
  expect has_right_spares(found, spares) and lost + 2 * changed <= spares
}
