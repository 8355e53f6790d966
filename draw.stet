// Seals cells, by drawing each one's rate of leaking.
//
// The rates are those of one generator that's asked for a pair of normal numbers for each two cells
// in turn. Two facts about that generator, xoshiro256**, let many cells be done at once:
// - Its step is linear over the bits of its state, so a table can leap over a whole job's draws.
// - A draw depends only on the state's second word, so those words can be collected first, and then
//   turned into normal numbers side by side.

import parallel
import random { Rng }
import ./sealed

const lanes = 32
const cells_per_row = 2 * lanes

const draws_per_job = 8192
const cells_per_job = 2 * draws_per_job

type State = [u64; 4]

// Where a job's draws lead from each state that has just one bit set.
const leaps: [State; 256] = leaps_of(draws_per_job)

// What a reading has to know about some sealed cells. A cell's rate is in its top bits, so the
// least cell is the slowest to leak.
pub data Survey {
  are_levels: Bool = true,
  slowest: sealed.Cell = sealed.typical,
  fastest: sealed.Cell = sealed.typical,
}

pub fn seal(charges: [u16], seed: Int, spread: F32) -> (List<sealed.Cell>, Survey) {
  claim result.0.size == charges.size
  claim every at in 0..charges.size { result.1.covers(result.0[at], charges[at]) }

  var cells = List.filled(charges.size, u32(0))
  if charges.size <= cells_per_job {
    survey = seal_job(charges, random.new(seed), spread, edit cells)
    return (cells, survey)
  }

  var starts: List<Rng> = [random.new(seed)]
  for job in 1..charges.size.ceil_div(cells_per_job) {
    starts.push(rng_in(leap(leaps, state_of(starts[job - 1]))))
  }

  var surveys = List.filled(starts.size, Survey {})
  parallel.each_index(starts.size, job => {
    invariant every at in 0..min(job * cells_per_job, charges.size) {
      surveys[at / cells_per_job].covers(cells[at], charges[at])
    }

    surveys[job] = seal_job(
      charges.chunk_up_to(job, cells_per_job),
      starts[job],
      spread,
      edit cells.chunk_up_to(job, cells_per_job),
    )
  })

  var whole = Survey {}
  for job, survey in surveys {
    invariant every at in 0..min(job * cells_per_job, charges.size) {
      whole.covers(cells[at], charges[at])
    }

    whole.are_levels &= survey.are_levels
    whole.slowest = min(whole.slowest, survey.slowest)
    whole.fastest = max(whole.fastest, survey.fastest)
  }

  (cells, whole)
}

simd fn seal_job(charges: [u16], start: Rng, spread: F32, edit out: [sealed.Cell]) -> Survey {
  require charges.size == out.size
  claim every at in 0..out.size { result.covers(out[at], charges[at]) }

  var rng = copy start
  var words = next_words(edit rng)
  rows = out.size / cells_per_row
  for row in 0..rows {
    // The next row's words are collected a pass early, while the vectors are busy.
    rates = rates_from(words, spread)
    words = next_words(edit rng)
    for k in 0..cells_per_row {
      invariant are_sealed(out, charges, row * cells_per_row + k)

      out[row * cells_per_row + k] = sealed.cell(charges[row * cells_per_row + k], rates[k])
    }
  }

  rates = rates_from(words, spread)
  for cell in rows * cells_per_row..out.size {
    out[cell] = sealed.cell(charges[cell], rates[cell % cells_per_row])
  }

  var slowest = sealed.typical, fastest = sealed.typical
  for at, cell in out {
    invariant every done in 0..at { slowest <= out[done] <= fastest }

    (slowest, fastest) = (min(slowest, cell), max(fastest, cell))
  }

  Survey { are_levels: charges.all(charge => sealed.is_level(charge)), slowest, fastest }
}

inline fn next_words(edit rng: Rng) -> [u64; lanes] {
  var words = [u64(0); lanes]
  for k in 0..lanes {
    words[k] = rng.stand_in().1
    _ = rng.next()
  }

  words
}

inline fn rates_from(words: [u64; lanes], spread: F32) -> [F32; cells_per_row] {
  var firsts = [F32(0); lanes], seconds = [F32(0); lanes]
  for k in 0..lanes {
    var rng = rng_in([1, words[k], 0, 0])
    (first, second) = rng.normal32_pair()
    (firsts[k], seconds[k]) = ((spread * first).exp(), (spread * second).exp())
  }

  var rates = [F32(0); cells_per_row]
  for k in 0..lanes { (rates[2 * k], rates[2 * k + 1]) = (firsts[k], seconds[k]) }
  rates
}

simd fn leap(table: [State; 256], state: State) -> State {
  var sum = [u64(0); 4]
  for word in 0..4 {
    for bit in 0..64 {
      mask = 0 -% ((state[word] >> bit) & 1)
      for k in 0..4 { sum[k] ^= table[64 * word + bit][k] & mask }
    }
  }

  sum
}

// Starts with one step, and doubles it.
fn leaps_of(draws: Int) -> [State; 256] {
  require draws.is_power_of_two()

  var table = [[u64(0); 4]; 256]
  for bit, edit state in table {
    state[bit / 64] = u64(1) << (bit % 64)
    var rng = rng_in(state)
    _ = rng.next()
    state = state_of(rng)
  }

  for _ in 0..draws.trailing_zeros() {
    half = table
    for edit state in table { state = leap(half, state) }
  }

  table
}

inline fn state_of(rng: Rng) -> State {
  (a, b, c, d) = rng.stand_in()
  [a, b, c, d]
}

inline fn rng_in(state: State) -> Rng {
  Rng.from_stand_in((state[0], state[1], state[2], state[3])) else panic("no state is all zeros")
}

pub spec fn Survey.covers(self, cell: sealed.Cell, charge: u16) -> Bool {
  @slowest <= cell <= @fastest and (not @are_levels or sealed.level(cell) == charge)
}

// Whether each of the first few cells gives back its charge, if that was a level.
spec fn are_sealed(cells: [sealed.Cell], charges: [u16], count: Int) -> Bool {
  count <= min(cells.size, charges.size) and every at in 0..count {
    not sealed.is_level(charges[at]) or sealed.level(cells[at]) == charges[at]
  }
}
