// The simulation rests on some facts about floats that the prover can't follow. An F32 has few
// enough values to try them all, so this does. test/floats.sh runs it.
import masks
import parallel
import ../drain { Bracket }
import ../sealed

// The most that an F32 operation's rounding changes a result, as a fraction of it.
const rounding_error = 1.0 / F64(1 << 24)

// At the widest spread, a rate is e^z for a normal number z, and none is farther from 0 than this.
const farthest_normal: F32 = 5.8

const lanes = 32
const values_per_job = 1 << 16

fn main() {
  check_powers()
  check_rates()
  for half_lives in ages() {
    // The widest bracket has the most error from its series, and the others from rounding.
    widest = widest_deviation(half_lives)
    for deviation in [widest, widest / 4.0, widest / 1000.0, 0.0] {
      check_bracket(deviation, half_lives)
    }
  }
}

// An older cell has a lower exponent, and the other steps of a reading keep that order. So this is
// why a reading never rises with age.
fn check_powers() {
  if F32(-0.0).exp2() != 1.0 { panic("a new cell isn't full") }
  check_each(-0.0, -F32.max_value(), "exp2 rises below", exponent => {
    0.0 <= F32.from_bits(exponent.bits() +% 1).exp2() <= exponent.exp2()
  })
}

// Any rate that can be drawn fits a cell, and a faster rate makes a greater cell.
fn check_rates() {
  (least, most) = ((-farthest_normal).exp(), farthest_normal.exp())
  check_each(0.0, farthest_normal, "a rate is out of range for", z => {
    least <= (-z).exp() and z.exp() <= most
  })

  check_each(least, most, "a cell loses the rate", rate => {
    faster = F32.from_bits(rate.bits() +% 1)
    sealed.rate(sealed.cell(65_535, rate)) == rate
      and sealed.cell(65_535, rate) < sealed.cell(0, faster)
  })
}

// The rule's fraction is in the bracket, with room for rounding the charge that it multiplies.
fn check_bracket(deviation: F64, half_lives: F32) {
  bracket = Bracket.of(deviation, F64(half_lives)) else panic("no bracket at {half_lives}")
  (least, most) = (max(F32(1.0 - deviation), (-farthest_normal).exp()), F32(1.0 + deviation))
  check_each(least, most, "{half_lives} half-lives and {deviation} miss the rate", rate => {
    (fraction, low) = ((-half_lives * rate).exp2(), bracket.lower_end(rate))
    is_inside =
      0.0 <= low <= fraction and F64(fraction) * (1.0 + rounding_error) < F64(low + bracket.width)
    is_inside or (F64(rate) - 1.0).abs() > deviation
  })
}

// Each decade of the default leak, and then ages from a moment up to the last that has a bracket.
fn ages() -> List<F32> {
  List.filled_by(16, decade => F32(decade)) + List.filled_by(64, step => 64.0 * F32(0.8).powi(step))
}

fn widest_deviation(half_lives: F32) -> F64 {
  var low = 0.0, high = F64(farthest_normal.exp())
  for _ in 0..60 {
    middle = (low + high) / 2.0
    if Bracket.of(middle, F64(half_lives)) is none { high = middle } else { low = middle }
  }

  low
}

// Tries every F32 from `first` to `last`, which has the same sign and is no nearer to 0.
inline fn check_each(first: F32, last: F32, complaint: Str, holds: pure fn(F32) -> Bool) {
  (start, end) = (Int(first.bits()), Int(last.bits()) + 1)
  if start >= end { panic("there's nothing to try from {first} to {last}") }

  failures = parallel.filled_by((end - start).ceil_div(values_per_job), job => {
    from = start + job * values_per_job
    first_failure(u32(from), u32(min(from + values_per_job, end)), holds)
  })

  for failure in failures {
    if failure is some(value) {
      Log.line("{complaint} {value}")
      panic("a fact about floats is false")
    }
  }
}

simd fn first_failure(start: u32, end: u32, holds: pure fn(F32) -> Bool) -> F32? {
  for row in start..end by lanes {
    // The last row repeats its last value.
    var values = [F32(0); lanes]
    for k in 0..lanes { values[k] = F32.from_bits(min(row +% u32(k), end -% 1)) }
    failed = masks.bitmask_x32(k => not holds(values[k]))
    if failed != 0 { return values[masks.first_set_bit(failed)] }
  }

  none
}
