// Arithmetic on bytes in which every byte but 0 can be divided by: the field GF(256).
//
// A byte's bits are a polynomial's coefficients, modulo x^8 + x^4 + x^3 + x^2 + 1. So adding and
// subtracting are both `^`, and the powers of 2 run through all the bytes but 0.

must not panic

// The powers of 2 repeat after this many.
pub const period = 255

const powers = all_powers()
const products = all_products()
const inverses = all_inverses()

pub inline fn times(a: u8, b: u8) -> u8 { products[a][b] }

// Returns 1 / a, or none if a is 0.
pub fn inverse(a: u8) -> u8? {
  if a == 0 { none } else { inverses[a] }
}

// The exponent may be negative.
pub fn power_of_two(exponent: Int) -> u8 { powers[exponent.floor_mod(period)] }

fn doubled(a: u8) -> u8 {
  (a <<% 1) ^ if a >= 128 { 0x1d } else { 0 }
}

fn all_powers() -> [u8; period] {
  var all = [u8(1); period]
  for exponent in 1..period { all[exponent] = doubled(all[exponent - 1]) }
  all
}

fn all_products() -> [[u8; 256]; 256] {
  var all = [[u8(0); 256]; 256]
  for a in 0..period {
    for b in 0..period { all[powers[a]][powers[b]] = power_of_two(a + b) }
  }

  all
}

fn all_inverses() -> [u8; 256] {
  var all = [u8(0); 256]
  for exponent in 0..period { all[powers[exponent]] = power_of_two(-exponent) }
  all
}
