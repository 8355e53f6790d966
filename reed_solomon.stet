// A Reed-Solomon code, which repairs a *word* of up to 255 bytes.
//
// A word's bytes are a polynomial's coefficients, lowest first, in the arithmetic of field.stet.
// Its first bytes are the spares. With n of them, they're chosen so that the polynomial is 0 at
// each of 2^1 to 2^n. A byte that's known to be lost then takes one spare to repair. One that's
// wrong takes two, since it has to be found as well.

must not panic

import ./field { power_of_two, times }

pub const max_size = field.period
pub const max_spares = 128

pub type Spares = Int where 0 <= it <= max_spares
pub type Position = Int where 0 <= it < max_size

// Its coefficients come lowest first.
type Polynomial = [u8; max_spares + 1]

// The polynomial whose roots are 2^1 to 2^spares. Each word is a multiple of it.
pub type Generator { pub readonly spares: Spares, polynomial: Polynomial }

pub fn Generator.new(spares: Spares) -> Generator {
  claim result.spares == spares

  var polynomial = one()
  for root in 1..=spares {
    polynomial = plus(times_x(polynomial), power_of_two(root), polynomial)
  }

  Generator { spares, polynomial }
}

// Returns the spares that go before these bytes. They're the remainder of a long division, so
// adding them leaves a multiple of the generator.
pub fn Generator.spares_for(self, bytes: [u8]) -> List<u8> {
  require @spares + bytes.size <= max_size
  claim result.size == @spares

  var rest = List.filled(@spares, u8(0))
  rest.extend(bytes)
  for at in reverse 0..bytes.size {
    factor = rest[at + @spares]
    for k, edit byte in rest[at..at + @spares] { byte ^= times(factor, @polynomial[k]) }
  }

  rest.truncate(@spares)
  rest
}

// Repairs a word if `lost.size`, plus 2 for each other byte that's wrong, is at most `spares`. With
// more damage it returns false, or else makes it another word that has the right spares.
pub fn repair(edit word: [u8], spares: Spares, lost: [Position]) -> Bool {
  require word.size <= max_size

  if lost.size > spares { return false }

  // These would all be 0 without the damage, so they depend on nothing else.
  syndromes = values_at(word, List.filled_by(spares, k => power_of_two(k + 1)))
  if syndromes.all(syndrome => syndrome == 0) { return true }

  (locator, count) = find_locator(syndromes, lost) else return false
  tries = values_at(locator[..count + 1], List.filled_by(word.size, at => power_of_two(-at)))
  damaged = List.filled_by(word.size, at => at).filter(at => tries[at] == 0)
  if damaged.size != count { return false }

  // By Forney's formula, a byte is off by the ratio of two polynomials at its root of the locator.
  roots = damaged.map(at => power_of_two(-at))
  evaluator = List.filled_by(count, k => product_term(locator, syndromes, k))
  derivative = List.filled_by(count, k => if k % 2 == 0 { locator[k + 1] } else { 0 })
  (numerators, denominators) = (values_at(evaluator, roots), values_at(derivative, roots))
  for k, at in damaged {
    word[at] ^= times(numerators[k], field.inverse(denominators[k]) else return false)
  }

  true
}

// Returns the polynomial that's 0 at 2^-at just if the byte at `at` is damaged, and how many bytes
// that is, or none if they'd take too many spares. This is the Berlekamp-Massey algorithm, which
// starts from the lost bytes, and takes in one syndrome at a time.
fn find_locator(syndromes: [u8], lost: [Position]) -> (Polynomial, Spares)? {
  require lost.size <= syndromes.size <= max_spares
  claim if result is some((_, count)) { count <= syndromes.size }

  var locator = one()
  for at in lost { locator = plus(locator, power_of_two(at), times_x(locator)) }

  var adjustment = locator, count = lost.size
  for step in lost.size..syndromes.size {
    adjustment = times_x(adjustment)
    mismatch = product_term(locator, syndromes, step)
    reciprocal = field.inverse(mismatch) else continue
    adjusted = plus(locator, mismatch, adjustment)
    if 2 * count <= step + lost.size {
      adjustment = plus([0; max_spares + 1], reciprocal, locator)
      count = step + 1 + lost.size - count
    }

    locator = adjusted
  }

  wrong = count - lost.size
  if lost.size + 2 * wrong > syndromes.size { none } else { (locator, count) }
}

// The points advance together, since each one's next step has to wait for its last.
fn values_at(coefficients: [u8], points: [u8]) -> List<u8> {
  claim result.size == points.size

  var values = List.filled(points.size, u8(0))
  for coefficient in reverse coefficients {
    for k, edit value in values { value = times(points[k], value) ^ coefficient }
  }

  values
}

// The coefficient of x^power in a * b.
fn product_term(a: Polynomial, b: [u8], power: Size) -> u8 {
  require power < b.size <= max_spares

  var sum = u8(0)
  for k in 0..=power { sum ^= times(a[k], b[power - k]) }
  sum
}

fn one() -> Polynomial {
  var polynomial = [u8(0); max_spares + 1]
  polynomial[0] = 1
  polynomial
}

// Returns a + factor * b.
fn plus(a: Polynomial, factor: u8, b: Polynomial) -> Polynomial {
  var sum = a
  for k in 0..=max_spares { sum[k] ^= times(factor, b[k]) }
  sum
}

fn times_x(polynomial: Polynomial) -> Polynomial {
  var shifted = [u8(0); max_spares + 1]
  shifted[1..].copy_from(polynomial[..max_spares])
  shifted
}
